// The caller's side of a dialogue. A caller is a named connection, which stays open between steps.
import server/scenarios { write_bytes }

// Sends exactly these bytes, and returns whatever arrives within a second.
pub fn send(caller: Str, bytes: [u8]) -> Text {
  write_bytes(caller, bytes, 1s).bytes().utf8_lossy()
}

// Opens a connection, and reads its greeting.
pub fn call(caller: Str) {
  expect send(caller, "").starts_with("OK Old Sky Plate Finder")
}
