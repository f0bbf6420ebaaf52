// Runs the real main on a simulated network and clock, for the length of a scenario.
import server/scenarios
import ../main
import ./caller { call }
import ./records { Record, catalog_of }

pub const arguments = ["--listen", "127.0.0.1:8090", "--catalog", "plates.json"]

pub fn with_catalog_file(contents: [u8], scenario: fn()) {
  scenarios.run(main.main, settings: arguments, files: [("plates.json", contents)], scenario)
}

pub fn with_server(plates: [Record], scenario: fn()) {
  with_catalog_file(catalog_of(plates.map(plate => plate.json())), scenario)
}

// The scenario begins once caller "a" has been greeted.
pub fn with_call(plates: [Record], scenario: fn()) {
  with_server(plates, () => {
    call("a")
    scenario()
  })
}

// Starts the server on a catalog that it has to refuse, and returns what it says.
pub fn complaint_about(contents: Str, environment: Str = "") -> Text {
  var complaint = ""
  scenarios.run(main.main, autostart: false, files: [("plates.json", contents)], () => {
    outcome = scenarios.run_command("{environment} {arguments.join(" ")}")
    expect outcome.exit_code == 2
    expect outcome.stdout == ""
    complaint = outcome.stderr
  })

  complaint
}
