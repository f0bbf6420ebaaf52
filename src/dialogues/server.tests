// Runs the real main on a simulated network and clock, for the length of a scenario.
import server/scenarios
import ../main
import ./caller { ask, call, gist }
import ./records { Record, catalog_of, sample_catalog }

pub const arguments = ["--listen", "127.0.0.1:8090", "--catalog", "plates.json"]

pub fn with_catalog_file(contents: [u8], scenario: fn()) {
  scenarios.run(main.main, settings: arguments, files: [("plates.json", contents)], scenario)
}

pub fn with_server(plates: [Record], scenario: fn()) {
  with_catalog_file(catalog_of(plates.map(plate => plate.json())), scenario)
}

// The scenario begins once caller "a" has been greeted.
pub fn with_call(plates: [Record], scenario: fn()) {
  with_server(plates, () => {
    call("a")
    scenario()
  })
}

// The same, with the sample's plates.
pub fn with_sample(scenario: fn()) {
  with_catalog_file(sample_catalog, () => {
    call("a")
    scenario()
  })
}

// The first four of TARGET's numbers.
pub const barnards_star = "17:57:48.5 +04:41:36 -802 10362"

// The scenario begins once caller "a" has found Barnard's Star on these of the sample's plates:
// B-0412 B-1180 B-1187 R-0201 R-0208 R-0310 A-2291 A-3054 R-1422 S-0533 S-2208
pub fn with_barnards_star(scenario: fn()) {
  with_sample(() => {
    expect gist("TARGET {barnards_star} 9.5") == "OK target set"
    expect ask("SEARCH") == [found_11]
    scenario()
  })
}

pub const found_11 = "OK found 11 plates, 1894-08-24 to 1987-07-19"

// Starts the server on a catalog that it has to refuse, and returns what it says.
pub fn complaint_about(contents: Str, environment: Str = "") -> Text {
  var complaint = ""
  scenarios.run(main.main, autostart: false, files: [("plates.json", contents)], () => {
    outcome = scenarios.run_command("{environment} {arguments.join(" ")}")
    expect outcome.exit_code == 2
    expect outcome.stdout == ""
    complaint = outcome.stderr
  })

  complaint
}
