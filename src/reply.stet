// The words of each reply. A reply is any number of lines of data, and then one line that begins
// with OK or ERR.
import ./catalog { Catalog }
import ./command { ParseError }

fn ok(summary: Str, lines: [Text] = []) -> Text {
  "{lines.map(line => "{line}\n").join("")}OK {summary}\n"
}

// Programs can rely on the code. The explanation is for people.
pub fn error(code: Str, explanation: Str) -> Text { "ERR {code} {explanation}\n" }

fn plate_count(count: Int) -> Text {
  if count == 1 { "1 plate" } else { "{count} plates" }
}

pub fn greeting(catalog: Catalog) -> Text {
  ok("Old Sky Plate Finder, {plate_count(catalog.plates.size)}. Send HELP for the commands")
}

pub fn help() -> Text {
  ok("end of help", command.help_lines().map(line => "help {line}"))
}

pub fn goodbye() -> Text { ok("goodbye") }

pub fn not_understood(problem: ParseError) -> Text {
  match problem {
    :unknown_command => error("unknown_command", "send HELP for the commands")
    :usage(usage) => error("usage", usage)
  }
}
