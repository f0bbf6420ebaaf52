// Keeps README.md's example true.
import server/scenarios
import ./caller { send }
import ./records { sample_catalog }
import ./server { with_catalog_file }

const readme: Str = embed "../../README.md"

test "the call in README.md goes as it's written" with scenarios {
  dialogue = (readme.cut_text("```dialogue\n").1 else panic("there's no call")).cut_text("```").0
  with_catalog_file(sample_catalog, () => {
    var transcript = send("a", "")
    for line in dialogue.lines() {
      typed = line.strip_prefix("> ") else continue
      transcript += "{line}\n{send("a", "{typed}\n")}"
    }

    expect transcript == dialogue
  })
}
