// These tests run the real main on a simulated network and clock.
import server/scenarios { checkpoint, send_sigterm, wait, write_bytes }

const arguments = ["--listen", "127.0.0.1:8090", "--catalog", "plates.json"]

// A plate of 200 by 100 mm, at a minute of arc to the millimeter, that shows magnitude 15.
fn record(id: Str, date: Str, ra: F64 = 180.0, dec: F64 = 0.0, more: Str = "") -> Text {
  fixed = `"width_mm":200,"height_mm":100,"arcsec_per_mm":60,"limiting_magnitude":15`
  "\{\"id\":\"{id}\",\"date\":\"{date}\",\"ra\":{ra},\"dec\":{dec},{fixed}{more}}"
}

fn catalog_of(records: [Text]) -> Text { "[{records.join(",\n")}]" }

fn with_server(records: [Text], scenario: fn()) {
  scenarios.run(main, settings: arguments, files: [("plates.json", catalog_of(records))], scenario)
}

// Sends text on the named connection, which stays open, and returns what arrives within a second.
fn send(connection: Str, text: Str) -> Text {
  write_bytes(connection, text, 1s).bytes().utf8_lossy()
}

// Opens a connection, and reads its greeting.
fn call(connection: Str) {
  expect send(connection, "").starts_with("OK Old Sky Plate Finder")
}

test "a caller is greeted, may make a typo, and quits" with scenarios {
  with_server([record("A1", "1900-01-01")], () => {
    expect send("a", "") == "OK Old Sky Plate Finder, 1 plate. Send HELP for the commands\n"
    expect send("a", "halp\n") == "ERR unknown_command send HELP for the commands\n"
    expect send("a", "help\r\n").ends_with("help QUIT: end the call\nOK end of help\n")

    last = write_bytes("a", "QUIT\nHELP\n", 1s)
    expect last.bytes() == "OK goodbye\n"
    expect last.is_closed()
  })
}

test "a line that is too long ends the call" with scenarios {
  with_server([], () => {
    call("a")
    expect send("a", "{"HELP".pad_end(1024)}\n").ends_with("OK end of help\n")
    last = write_bytes("a", "{"HELP".pad_end(1025)}\n", 1s)
    expect last.bytes() == "ERR too_long a line may have 1024 bytes\n"
    expect last.is_closed()
  })
}

test "a caller may be silent for half an hour" with scenarios {
  with_server([], () => {
    call("a")
    wait(29m, jumps: 5)
    expect send("a", "HELP\n").ends_with("OK end of help\n")
    wait(31m, jumps: 5)
    expect send("a", "") == "ERR idle the call was silent for too long\n"
  })
}

test "a shutdown doesn't wait for an idle caller" with scenarios {
  with_server([], () => {
    call("a")
    since = checkpoint()
    send_sigterm()
    expect since.exit_codes() == [0]
    expect checkpoint().at - since.at < 1000
    expect send("a", "") == "ERR shutdown the server is stopping\n"
  })
}

test "the server won't start on a bad catalog" with scenarios {
  good = record("A1", "1900-01-01")
  (bad, complaint) = each(
    (record("A1", "1950-01-01"), "two plates have the id"),
    (record("A 2", "1900-01-01"), "with no spaces"),
    (record("A2", "1900-02-30"), ":2: date must"),
    (record("A2", "0190-01-01"), ":2: date: must be in the years"),
    (record("A2", "1900-01-01", dec: 90.5), ":2: dec must"),
    (record("A2", "1900-01-01", more: `,"craks":[]`), ":2: craks isn't allowed"),
    (record("A2", "1900-01-01", more: `,"cracks":[[]]`), "must have a point"),
    (record("A2", "1900-01-01", more: `,"cracks":[[{"x":5,"y":101}]]`), "off the glass"),
    (record("A2", "1900-01-01").replace("200", "0"), ":2: width_mm must"),
  )
  scenarios.run(main, autostart: false, files: [("plates.json", catalog_of([good, bad]))], () => {
    outcome = scenarios.run_command(arguments.join(" "))
    expect outcome.exit_code == 2
    expect outcome.stdout == ""
    expect outcome.stderr.contains(complaint)
  })
}
