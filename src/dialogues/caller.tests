// The caller's side of a dialogue. A caller is a named connection, which stays open between steps.
import server/scenarios { write_bytes }

pub const no_search = "ERR no_search this target has no results yet, so send SEARCH"

// Sends exactly these bytes, and returns whatever arrives within a second.
pub fn send(caller: Str, bytes: [u8]) -> Text {
  write_bytes(caller, bytes, 1s).bytes().utf8_lossy()
}

// Opens a connection, and reads its greeting.
pub fn call(caller: Str) {
  expect send(caller, "").starts_with("OK Old Sky Plate Finder")
}

// Sends one line, and returns the lines of its reply.
pub fn ask(line: Str, caller: Str = "a") -> List<Text> {
  reply = send(caller, "{line}\n")
  lines = reply.strip_suffix("\n") else panic("the reply's last line has no ending")
  lines.split('\n').map(text => "{text}")
}

// Sends one line, and sums up its reply in one of these ways:
//   "B-0412 R-0310; OK page 1 of 1"   the ids of its plates, and its last line
//   "OK passing 2 of 11"              its last line, if it has no plates
//   "ERR no_more"                     a refusal, without its explanation
pub fn gist(line: Str, caller: Str = "a") -> Text {
  reply = ask(line, caller)
  last = reply[reply.size - 1]
  ending = if last.strip_prefix("ERR ") is some(error) { "ERR {error.cut(' ').0}" } else { last }
  ids = reply.filter_map(text => text.strip_prefix("plate ").map(rest => "{rest.cut(' ').0}"))
  if ids.is_empty() { ending } else { "{ids.join(" ")}; {ending}" }
}

// Sends the commands that lead up to what's being tested, all at once. None may be refused.
pub fn set_up(lines: [Str], caller: Str = "a") {
  replies = send(caller, "{lines.join("\n")}\n").lines()
  expect replies.filter(text => text.starts_with("ERR")) == []
  expect replies.count(text => text.starts_with("OK")) == lines.size
}
