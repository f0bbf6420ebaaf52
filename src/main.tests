// These tests run the real main on a simulated network and clock.
import tasks
import vectors { vec2 }
import server/scenarios
import ./command { Command }
import ./dialogues/caller { call, send }
import ./dialogues/records { sample_catalog }
import ./dialogues/server { arguments }
import ./helpers { plate_at, star }
import ./plate { Crack, Length, Plate }
import ./session { Session }

// A plate of 200 by 100 mm, at a minute of arc to the millimeter, that shows magnitude 15.
fn record(id: Str, date: Str, ra: F64 = 180.0, dec: F64 = 0.0, more: Str = "") -> Text {
  fixed = `"width_mm":200,"height_mm":100,"arcsec_per_mm":60,"limiting_magnitude":15`
  "\{\"id\":\"{id}\",\"date\":\"{date}\",\"ra\":{ra},\"dec\":{dec},{fixed}{more}}"
}

fn catalog_of(records: [Text]) -> Text { "[{records.join(",\n")}]" }

fn with_server(records: [Text], scenario: fn()) {
  scenarios.run(main, settings: arguments, files: [("plates.json", catalog_of(records))], scenario)
}

// Sends one line, and expects these lines back.
fn exchange(line: Str, expected: [Str]) {
  expect send("a", "{line}\n") == "{expected.join("\n")}\n"
}

fn set_target(star: Str) {
  expect send("a", "TARGET {star}\n").ends_with("\nOK target set\n")
}

const no_search = "ERR no_search this target has no results yet, so send SEARCH"

// The plates P1900, P1901 and so on, one for each year.
fn yearly_records(count: Size) -> List<Text> {
  List.filled_by(count, at => record("P{1900 + at}", "{1900 + at}-06-01"))
}

fn ids_in(reply: Str) -> List<Text> {
  reply.lines().filter_map(line => line.strip_prefix("plate ").map(rest => "{rest.cut(' ').0}"))
}

type PointCount = Int where 0 <= it <= 30_000
type CrackSize = Int where 1 <= it <= 30_000

test "the memory that's allowed for a call holds any reply twice over" (
  points: PointCount,
  crack_size: CrackSize,
  side_mm: Length,
  is_first: Bool,
) {
  // The far corner prints the longest numbers.
  corner = List.filled(crack_size, vec2(side_mm, side_mm))
  cracked = Plate {
    ..plate_at(180.0, 0.0, if is_first { "1800-01-01" } else { "2000-01-01" }, "cracked"),
    width_mm: side_mm,
    height_mm: side_mm,
    cracks: List.filled(points.ceil_div(crack_size), corner),
  }

  plates = Frozen.of(Catalog.new([plate_at(180.0, 0.0), cracked]))
  allowed = talk.options(capacity_for(plates)).memory_per_connection
  var caller = Session.new(plates)
  for request in [
    Command.target(star(180.0, 0.0)),
    :search,
    :list(1),
    :browse(none),
    :next,
    :fill,
  ] {
    expect 2 * caller.answer(request).size <= allowed
  }
}

test "plates with up to 100 crack points cost no places" {
  whole = plate_at(180.0, 0.0)
  crack_size = each(1, 2, 100)
  crack: Crack = List.filled(crack_size, vec2(200.0, 100.0))
  cracks: List<Crack> = List.filled(100 / crack_size, crack)
  cracked = Catalog.new([Plate { ..whole, cracks }, Plate { ..whole, id: "A2", cracks }])
  expect capacity_for(cracked) == capacity_for(Catalog.new([whole, Plate { ..whole, id: "A2" }]))
}

// The ids of the plates in a reply, or else its error's code.
fn ask(line: Str) -> Text {
  reply = send("a", "{line}\n")
  if reply.strip_prefix("ERR ") is some(error) { error.cut(' ').0 } else { ids_in(reply).join(" ") }
}

// A plate of 100 by 100 mm.
fn square(id: Str, date: Str, ra: F64, dec: F64, more: Str = "") -> Text {
  record(id, date, ra, dec, more).replace(`"width_mm":200`, `"width_mm":100`)
}

test "a star that is exactly on a bound is on its inclusive side" with scenarios {
  records = [
    square("a", "1900-01-01", 10.0, 20.0),
    square("b", "1900-06-01", 10.0, 20.0).replace(":60,", ":600,"),
    square("c", "1901-01-01", 10.0, 20.0, `,"cracks":[[{"x":50,"y":53}]]`),
    square("d", "1902-01-01", 10.0, 20.0, `,"cracks":[[{"x":50,"y":52.999}]]`),
    square("e", "1903-01-01", 10.0, 20.0).replace(":100,", ":6,"),
  ]
  with_server(records, () => {
    _ = send("a", "TARGET 10 20 0 0 9\nSEARCH\nQUOTA 1\n")
    exchange("LIST", [
      "plate a 1900-01-01 x=50.00 y=50.00 limit=15 scale=60",
      "plate b 1900-06-01 x=50.00 y=50.00 limit=15 scale=600",
      "plate c 1901-01-01 x=50.00 y=50.00 limit=15 scale=60",
      "plate d 1902-01-01 x=50.00 y=50.00 limit=15 scale=60 near_crack",
      "plate e 1903-01-01 x=3.00 y=3.00 limit=15 scale=60",
      "OK page 1 of 1",
    ])
    expect ask("FILL") == "a"
    for (bound, count) in [("3", 4), ("50", 2), ("50.000001", 0)] {
      expect_plates("FILTER clear {bound}", "", "passing {count} of 5")
    }
  })
}

const barnards_star = "17:57:48.5 +04:41:36 -802 10362"

// Begins a call that has found Barnard's Star on the sample's plates.
fn with_sample(scenario: fn()) {
  scenarios.run(main, settings: arguments, files: [("plates.json", sample_catalog)], () => {
    set_target("{barnards_star} 9.5")
    search_sample()
    scenario()
  })
}

fn search_sample() {
  exchange("SEARCH", ["OK found 11 plates, 1894-08-24 to 1987-07-19"])
}

// Sends one line, and expects these plates back, and then this summary.
fn expect_plates(line: Str, ids: Str, summary: Str) {
  reply = send("a", "{line}\n")
  expect ids_in(reply).join(" ") == ids
  expect reply.lines().last() == "OK {summary}"
}

fn expect_passing(line: Str, count: Int) { expect_plates(line, "", "passing {count} of 11") }

test "conditions add up, and each can be replaced or removed" with scenarios {
  with_sample(() => {
    exchange("FILTER", ["filter none", "OK passing 11 of 11"])
    expect_passing("FILTER dates 1904-07-02 1938", 6)
    expect_passing("FILTER scale 60", 5)
    expect_passing("FILTER clear 3", 4)
    exchange("FILTER depth 6", [
      "filter dates=1904-07-02..1938-12-31 depth=6 scale=60 clear=3",
      "OK passing 2 of 11",
    ])
    exchange("LIST", [
      "plate R-0208 1916-07-09 x=63.24 y=52.10 limit=15.5 scale=10",
      "plate A-2291 1927-07-21 x=90.95 y=247.47 limit=17 scale=60",
      "OK page 1 of 1",
    ])
    expect_passing("filter DEPTH Off", 4)
    expect_passing("FILTER scale 200", 5)
    expect ask("LIST") == "B-1187 R-0201 R-0208 R-0310 A-2291"
    exchange("FILTER off", ["filter none", "OK passing 11 of 11"])
  })
}

test "browsing keeps its plate while that passes, and sees no plate that doesn't" with scenarios {
  with_sample(() => {
    expect_plates("BROWSE R-0208", "R-0208", "plate 5 of 11")
    expect_passing("FILTER scale 10", 4)
    expect_plates("NEXT", "R-0310", "plate 3 of 4")
    expect ask("NEXT") == "R-1422"
    expect ask("NEXT") == "no_more"
    expect ask("BROWSE A-2291") == "filtered"
    expect ask("BROWSE P-0067") == "not_found"

    expect_passing("FILTER clear 20", 2)
    for line in ["PREV", "DROP"] { expect ask(line) == "not_browsing" }
    expect_passing("FILTER off", 11)
    for line in ["PREV", "DROP"] { expect ask(line) == "not_browsing" }
  })
}

test "a plate that is exactly deep enough passes" with scenarios {
  with_sample(() => {
    set_target("{barnards_star} 12.4")
    search_sample()
    expect_passing("FILTER depth 1.1", 11)
    expect ask("BROWSE B-0412") == "B-0412"
    expect_passing("FILTER depth 1.101", 10)
  })
}

test "a filter that passes nothing outlasts a second search, but not a new target" with scenarios {
  with_sample(() => {
    expect_passing("FILTER dates 1800 1850", 0)
    exchange("LIST", ["OK page 1 of 1"])
    expect ask("BROWSE") == "no_more"
    expect ask("BROWSE B-0412") == "filtered"
    expect_plates("FILL", "", "order has 0 of 10 plates")
    search_sample()
    expect_passing("FILTER", 0)

    set_target("{barnards_star} 9.5")
    for line in ["FILTER", "FILTER off", "UNFILL"] { exchange(line, [no_search]) }
    search_sample()
    exchange("FILTER", ["filter none", "OK passing 11 of 11"])
  })
}

test "a filter that isn't understood changes nothing" with scenarios {
  with_sample(() => {
    expect_passing("FILTER scale 60", 6)
    for words in ["color 3", "depth", "dates 1930"] { expect ask("FILTER {words}") == "usage" }
    for words in [
      "dates 1939 1930",
      "dates 1900-02-29 1910",
      "dates 1799 1900",
      "depth -1",
      "scale 0",
      "clear nan",
    ] {
      expect ask("FILTER {words}") == "bad_value"
    }

    exchange("FILTER", ["filter scale=60", "OK passing 6 of 11"])
  })
}

test "the pages hold only the plates that pass" with scenarios {
  with_server(yearly_records(85), () => {
    _ = send("a", "TARGET 180 0 0 0 12\nSEARCH\nFILTER dates 1930 1950\n")
    expect_plates("LIST", List.filled_by(20, at => "P{1930 + at}").join(" "), "page 1 of 2")
    expect_plates("LIST 2", "P1950", "page 2 of 2")
    expect ask("LIST 3") == "no_page"
  })
}

test "an order is filled from what passes, and outlasts a change of filter" with scenarios {
  with_sample(() => {
    _ = send("a", "FILTER dates 1900 1919\nADD S-2208\nQUOTA 4\n")
    expect_plates("FILL", "B-1187 R-0208 R-0310 S-2208", "order has 4 of 4 plates")
    expect_passing("FILTER scale 10", 3)
    expect ask("ORDER") == "B-1187 R-0208 R-0310 S-2208"

    exchange("ADD B-1187", ["OK order has 4 of 4 plates"])
    expect ask("ADD B-1187") == "already_ordered"
    exchange("DROP R-0208", ["OK order has 3 of 4 plates"])
    for _ in 0..2 { exchange("UNFILL", ["OK order has 2 of 4 plates"]) }
    expect ask("FILL") == "B-1187 R-0201 R-0310 S-2208"
  })
}

test "a plate in the order takes its year's turn, though it doesn't pass" with scenarios {
  with_sample(() => {
    _ = send("a", "ADD B-1180\nFILTER clear 3\nFILTER dates 1904 1916\nQUOTA 2\n")
    expect ask("FILL") == "B-1180 R-0208"
    exchange("QUOTA 10", ["OK order has 2 of 10 plates"])
    expect_plates("FILL", "B-1180 B-1187 R-0201 R-0208", "order has 4 of 10 plates")
    exchange("UNFILL", ["OK order has 1 of 10 plates"])
    expect ask("ORDER") == "B-1180"
  })
}

test "plates in the order count toward the spacing, though they don't pass" with scenarios {
  with_server(yearly_records(61), () => {
    _ = send("a", "TARGET 180 0 0 0 12\nSEARCH\nQUOTA 2\n")
    _ = send("a", each("FILL\n", "ADD P1900\nADD P1960\n"))
    _ = send("a", "FILTER dates 1910 1950\nQUOTA 4\n")
    expect ask("FILL") == "P1900 P1920 P1940 P1960"
  })
}

fn barnards_line(magnitude: Str) -> Text {
  "target ra=269.452083 dec=4.693333 pmra=-802 pmdec=10362 mag={magnitude} epoch=2000"
}

fn set_magnitude(magnitude: Str, found: Str, removed: [Str] = []) {
  lines = removed.map(id => "removed {id}\n").join("")
  expect send("a", "MAG {magnitude}\n") == "{barnards_line(magnitude)}\n{lines}OK found {found}\n"
}

fn expect_magnitude(magnitude: Str) {
  expect send("a", "ORDER\n").lines().first() == barnards_line(magnitude)
}

const all_11 = "11 plates, 1894-08-24 to 1987-07-19"
const all_12 = "12 plates, 1894-08-24 to 1987-07-19"
const deepest_8 = "8 plates, 1916-05-27 to 1987-07-19"

test "a brighter magnitude finds more plates, and browsing keeps its plate" with scenarios {
  with_sample(() => {
    expect_plates("BROWSE R-0201", "R-0201", "plate 4 of 11")
    for line in ["MAG 9", "mag 9"] { exchange(line, [barnards_line("9"), "OK found {all_12}"]) }
    shown = send("a", "PREV\n")
    expect shown.starts_with("plate P-0067 1911-05-30 x=74.57 y=93.61 limit=9 scale=600\n")
    expect shown.ends_with("\nOK plate 4 of 12\n")
    exchange("SEARCH", ["OK found {all_12}"])
  })
}

test "a fainter magnitude finds fewer plates, until it's put back" with scenarios {
  with_sample(() => {
    set_magnitude("15", deepest_8)
    expect ask("BROWSE B-1187") == "not_found"
    set_magnitude("15.001", "6 plates, 1916-07-09 to 1987-07-19")
    set_magnitude("22", "0 plates")
    set_magnitude("9.5", all_11)
  })
}

test "MAG keeps the quota, the order, what was added and what was dropped" with scenarios {
  with_sample(() => {
    _ = send("a", "QUOTA 3\nADD A-2291\nDROP S-2208\n")
    expect ask("FILL") == "B-0412 A-2291 S-0533"
    set_magnitude("9", all_12)
    expect_magnitude("9")
    expect_plates("ORDER", "B-0412 A-2291 S-0533", "order has 3 of 3 plates")
    exchange("UNFILL", ["OK order has 1 of 3 plates"])
    expect ask("FILL") == "B-0412 A-2291 S-0533"
  })
}

test "MAG chooses no plates, but a later fill may take those that it found" with scenarios {
  with_sample(() => {
    _ = send("a", "QUOTA 20\n")
    (older, newer) =
      ("B-0412 B-1180 B-1187", "R-0201 R-0208 R-0310 A-2291 A-3054 R-1422 S-0533 S-2208")
    expect_plates("FILL", "{older} {newer}", "order has 11 of 20 plates")
    set_magnitude("9", all_12)
    expect_plates("ORDER", "{older} {newer}", "order has 11 of 20 plates")
    expect_plates("FILL", "{older} P-0067 {newer}", "order has 12 of 20 plates")
  })
}

test "a filter's depth is measured from the new magnitude" with scenarios {
  with_sample(() => {
    expect_passing("FILTER depth 6", 6)
    expect ask("BROWSE A-2291") == "A-2291"
    set_magnitude("11", all_11)
    exchange("FILTER", ["filter depth=6", "OK passing 4 of 11"])
    expect_plates("NEXT", "A-3054", "plate 2 of 4")
    set_magnitude("12", all_11)
    expect_passing("FILTER", 2)
    expect ask("NEXT") == "not_browsing"
  })
}

test "MAG needs one good number, and a search" with scenarios {
  with_sample(() => {
    for line in ["MAG", "MAG 9 2000"] { expect ask(line) == "usage" }
    for word in ["30.1", "nan", "bright"] { expect ask("MAG {word}") == "bad_value" }
    expect_magnitude("9.5")

    call("b")
    expect send("b", "MAG 9\n").starts_with("ERR no_target ")
    _ = send("b", "TARGET {barnards_star} 9.5\n")
    expect send("b", "MAG 9\n") == "{no_search}\n"
  })
}

test "a plate that a fill chose leaves the order once it's no longer found" with scenarios {
  with_sample(() => {
    _ = send("a", "QUOTA 4\n")
    expect ask("FILL") == "B-0412 R-0310 R-1422 S-2208"
    set_magnitude("15", deepest_8, removed: ["B-0412"])
    set_magnitude("15", deepest_8)
    expect_plates("ORDER", "R-0310 R-1422 S-2208", "order has 3 of 4 plates")

    // It doesn't come back by itself, but it wasn't dropped.
    set_magnitude("9.5", all_11)
    expect ask("ORDER") == "R-0310 R-1422 S-2208"
    expect ask("FILL") == "B-0412 R-0310 R-1422 S-2208"
  })
}

test "a mistyped MAG names each plate that it takes out of the order" with scenarios {
  with_sample(() => {
    _ = send("a", "QUOTA 4\nFILTER scale 10\nFILL\nFILTER off\n")
    exchange("MAG 19", [
      "target ra=269.452083 dec=4.693333 pmra=-802 pmdec=10362 mag=19 epoch=2000",
      "removed R-0201",
      "removed R-0208",
      "removed R-0310",
      "removed R-1422",
      "OK found 2 plates, 1963-08-14 to 1987-07-19",
    ])
    set_magnitude("9.5", all_11)
    expect_plates("ORDER", "", "order has 0 of 4 plates")
  })
}

const too_faint = "ERR too_faint first DROP the added plates whose limit is below that magnitude:"

test "a refused MAG names the added plates that are in the way, and no others" with scenarios {
  with_sample(() => {
    _ = send("a", "ADD B-1187\nADD B-0412\nADD R-0201\nQUOTA 20\nFILL\n")
    exchange("MAG 15", ["{too_faint} B-0412 B-1187"])
    exchange("MAG 13.8", ["{too_faint} B-0412"])
    expect_magnitude("9.5")
    expect send("a", "ORDER\n").ends_with("\nOK order has 11 of 20 plates\n")

    _ = send("a", "DROP B-0412\nDROP B-1187\n")
    set_magnitude("15", deepest_8, removed: ["B-1180"])
    expect send("a", "ORDER\n").ends_with("\nOK order has 8 of 20 plates\n")
  })
}

test "MAG is refused while it would lose a plate that was added" with scenarios {
  with_sample(() => {
    _ = send("a", "QUOTA 3\nADD R-0201\nFILL\nBROWSE B-1180\n")
    order = send("a", "ORDER\n")
    exchange("MAG 15.001", ["{too_faint} R-0201"])
    expect send("a", "ORDER\n") == order
    expect_plates("NEXT", "B-1187", "plate 3 of 11")

    set_magnitude("15", deepest_8, removed: ["B-0412"])
    exchange("DROP R-0201", ["OK order has 1 of 3 plates"])
    set_magnitude("22", "0 plates", removed: ["S-2208"])
    expect_plates("ORDER", "", "order has 0 of 3 plates")
  })
}

test "a drop outlasts a magnitude that doesn't find its plate" with scenarios {
  with_sample(() => {
    _ = send("a", "QUOTA 1\nDROP B-0412\n")
    set_magnitude("22", "0 plates")
    set_magnitude("9.5", all_11)
    expect ask("FILL") == "B-1187"
  })
}

test "MAG keeps the star's epoch, and takes -0 for the 0 that's already set" with scenarios {
  with_server([record("A1", "1900-01-01")], () => {
    _ = send("a", "TARGET 180 0 1 2 12 2016.5\nSEARCH\n")
    for line in ["MAG 0", "MAG -0"] {
      exchange(line, [
        "target ra=180.000000 dec=0.000000 pmra=1 pmdec=2 mag=0 epoch=2016.5",
        "OK found 1 plate, 1900-01-01 to 1900-01-01",
      ])
    }
  })
}
