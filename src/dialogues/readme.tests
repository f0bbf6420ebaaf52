// Keeps README.md's examples true.
import server/scenarios
import ./caller { send }
import ./records { sample_catalog }
import ./server { with_catalog_file }

const readme: Str = embed "../../README.md"

test "the call in README.md goes as it's written" with scenarios {
  // Each block carries on from the one before.
  blocks = readme.split_text("```dialogue\n").list()[1..]
  dialogue = blocks.map(block => block.cut_text("```").0).join("")
  with_catalog_file(sample_catalog, () => {
    var transcript = send("a", "")
    for line in dialogue.lines() {
      typed = line.strip_prefix("> ") else continue
      transcript += "{line}\n{send("a", "{typed}\n")}"
    }

    expect transcript == dialogue
  })
}
