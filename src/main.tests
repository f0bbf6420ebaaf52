// These tests run the real main on a simulated network and clock.
import tasks
import vectors { vec2 }
import server/scenarios
import ./command { Command }
import ./dialogues/caller { call, send }
import ./dialogues/records { sample_catalog }
import ./dialogues/server { arguments }
import ./helpers { plate_at, star }
import ./plate { Crack, Length, Plate }
import ./session { Session }

// A plate of 200 by 100 mm, at a minute of arc to the millimeter, that shows magnitude 15.
fn record(id: Str, date: Str, ra: F64 = 180.0, dec: F64 = 0.0, more: Str = "") -> Text {
  fixed = `"width_mm":200,"height_mm":100,"arcsec_per_mm":60,"limiting_magnitude":15`
  "\{\"id\":\"{id}\",\"date\":\"{date}\",\"ra\":{ra},\"dec\":{dec},{fixed}{more}}"
}

fn catalog_of(records: [Text]) -> Text { "[{records.join(",\n")}]" }

fn with_server(records: [Text], scenario: fn()) {
  scenarios.run(main, settings: arguments, files: [("plates.json", catalog_of(records))], scenario)
}

// Sends one line, and expects these lines back.
fn exchange(line: Str, expected: [Str]) {
  expect send("a", "{line}\n") == "{expected.join("\n")}\n"
}

fn set_target(star: Str) {
  expect send("a", "TARGET {star}\n").ends_with("\nOK target set\n")
}

const no_search = "ERR no_search this target has no results yet, so send SEARCH"

fn ids_in(reply: Str) -> List<Text> {
  reply.lines().filter_map(line => line.strip_prefix("plate ").map(rest => "{rest.cut(' ').0}"))
}

type PointCount = Int where 0 <= it <= 30_000
type CrackSize = Int where 1 <= it <= 30_000

test "the memory that's allowed for a call holds any reply twice over" (
  points: PointCount,
  crack_size: CrackSize,
  side_mm: Length,
  is_first: Bool,
) {
  // The far corner prints the longest numbers.
  corner = List.filled(crack_size, vec2(side_mm, side_mm))
  cracked = Plate {
    ..plate_at(180.0, 0.0, if is_first { "1800-01-01" } else { "2000-01-01" }, "cracked"),
    width_mm: side_mm,
    height_mm: side_mm,
    cracks: List.filled(points.ceil_div(crack_size), corner),
  }

  plates = Frozen.of(Catalog.new([plate_at(180.0, 0.0), cracked]))
  allowed = talk.options(capacity_for(plates)).memory_per_connection
  var caller = Session.new(plates)
  for request in [
    Command.target(star(180.0, 0.0)),
    :search,
    :list(1),
    :browse(none),
    :next,
    :fill,
  ] {
    expect 2 * caller.answer(request).size <= allowed
  }
}

test "plates with up to 100 crack points cost no places" {
  whole = plate_at(180.0, 0.0)
  crack_size = each(1, 2, 100)
  crack: Crack = List.filled(crack_size, vec2(200.0, 100.0))
  cracks: List<Crack> = List.filled(100 / crack_size, crack)
  cracked = Catalog.new([Plate { ..whole, cracks }, Plate { ..whole, id: "A2", cracks }])
  expect capacity_for(cracked) == capacity_for(Catalog.new([whole, Plate { ..whole, id: "A2" }]))
}

// The ids of the plates in a reply, or else its error's code.
fn ask(line: Str) -> Text {
  reply = send("a", "{line}\n")
  if reply.strip_prefix("ERR ") is some(error) { error.cut(' ').0 } else { ids_in(reply).join(" ") }
}

const barnards_star = "17:57:48.5 +04:41:36 -802 10362"

// Begins a call that has found Barnard's Star on the sample's plates.
fn with_sample(scenario: fn()) {
  scenarios.run(main, settings: arguments, files: [("plates.json", sample_catalog)], () => {
    set_target("{barnards_star} 9.5")
    search_sample()
    scenario()
  })
}

fn search_sample() {
  exchange("SEARCH", ["OK found 11 plates, 1894-08-24 to 1987-07-19"])
}

// Sends one line, and expects these plates back, and then this summary.
fn expect_plates(line: Str, ids: Str, summary: Str) {
  reply = send("a", "{line}\n")
  expect ids_in(reply).join(" ") == ids
  expect reply.lines().last() == "OK {summary}"
}

fn expect_passing(line: Str, count: Int) { expect_plates(line, "", "passing {count} of 11") }

fn barnards_line(magnitude: Str) -> Text {
  "target ra=269.452083 dec=4.693333 pmra=-802 pmdec=10362 mag={magnitude} epoch=2000"
}

fn set_magnitude(magnitude: Str, found: Str, removed: [Str] = []) {
  lines = removed.map(id => "removed {id}\n").join("")
  expect send("a", "MAG {magnitude}\n") == "{barnards_line(magnitude)}\n{lines}OK found {found}\n"
}

fn expect_magnitude(magnitude: Str) {
  expect send("a", "ORDER\n").lines().first() == barnards_line(magnitude)
}

const all_11 = "11 plates, 1894-08-24 to 1987-07-19"
const all_12 = "12 plates, 1894-08-24 to 1987-07-19"
const deepest_8 = "8 plates, 1916-05-27 to 1987-07-19"

test "a brighter magnitude finds more plates, and browsing keeps its plate" with scenarios {
  with_sample(() => {
    expect_plates("BROWSE R-0201", "R-0201", "plate 4 of 11")
    for line in ["MAG 9", "mag 9"] { exchange(line, [barnards_line("9"), "OK found {all_12}"]) }
    shown = send("a", "PREV\n")
    expect shown.starts_with("plate P-0067 1911-05-30 x=74.57 y=93.61 limit=9 scale=600\n")
    expect shown.ends_with("\nOK plate 4 of 12\n")
    exchange("SEARCH", ["OK found {all_12}"])
  })
}

test "a fainter magnitude finds fewer plates, until it's put back" with scenarios {
  with_sample(() => {
    set_magnitude("15", deepest_8)
    expect ask("BROWSE B-1187") == "not_found"
    set_magnitude("15.001", "6 plates, 1916-07-09 to 1987-07-19")
    set_magnitude("22", "0 plates")
    set_magnitude("9.5", all_11)
  })
}

test "MAG keeps the quota, the order, what was added and what was dropped" with scenarios {
  with_sample(() => {
    _ = send("a", "QUOTA 3\nADD A-2291\nDROP S-2208\n")
    expect ask("FILL") == "B-0412 A-2291 S-0533"
    set_magnitude("9", all_12)
    expect_magnitude("9")
    expect_plates("ORDER", "B-0412 A-2291 S-0533", "order has 3 of 3 plates")
    exchange("UNFILL", ["OK order has 1 of 3 plates"])
    expect ask("FILL") == "B-0412 A-2291 S-0533"
  })
}

test "MAG chooses no plates, but a later fill may take those that it found" with scenarios {
  with_sample(() => {
    _ = send("a", "QUOTA 20\n")
    (older, newer) =
      ("B-0412 B-1180 B-1187", "R-0201 R-0208 R-0310 A-2291 A-3054 R-1422 S-0533 S-2208")
    expect_plates("FILL", "{older} {newer}", "order has 11 of 20 plates")
    set_magnitude("9", all_12)
    expect_plates("ORDER", "{older} {newer}", "order has 11 of 20 plates")
    expect_plates("FILL", "{older} P-0067 {newer}", "order has 12 of 20 plates")
  })
}

test "a filter's depth is measured from the new magnitude" with scenarios {
  with_sample(() => {
    expect_passing("FILTER depth 6", 6)
    expect ask("BROWSE A-2291") == "A-2291"
    set_magnitude("11", all_11)
    exchange("FILTER", ["filter depth=6", "OK passing 4 of 11"])
    expect_plates("NEXT", "A-3054", "plate 2 of 4")
    set_magnitude("12", all_11)
    expect_passing("FILTER", 2)
    expect ask("NEXT") == "not_browsing"
  })
}

test "MAG needs one good number, and a search" with scenarios {
  with_sample(() => {
    for line in ["MAG", "MAG 9 2000"] { expect ask(line) == "usage" }
    for word in ["30.1", "nan", "bright"] { expect ask("MAG {word}") == "bad_value" }
    expect_magnitude("9.5")

    call("b")
    expect send("b", "MAG 9\n").starts_with("ERR no_target ")
    _ = send("b", "TARGET {barnards_star} 9.5\n")
    expect send("b", "MAG 9\n") == "{no_search}\n"
  })
}

test "a plate that a fill chose leaves the order once it's no longer found" with scenarios {
  with_sample(() => {
    _ = send("a", "QUOTA 4\n")
    expect ask("FILL") == "B-0412 R-0310 R-1422 S-2208"
    set_magnitude("15", deepest_8, removed: ["B-0412"])
    set_magnitude("15", deepest_8)
    expect_plates("ORDER", "R-0310 R-1422 S-2208", "order has 3 of 4 plates")

    // It doesn't come back by itself, but it wasn't dropped.
    set_magnitude("9.5", all_11)
    expect ask("ORDER") == "R-0310 R-1422 S-2208"
    expect ask("FILL") == "B-0412 R-0310 R-1422 S-2208"
  })
}

test "a mistyped MAG names each plate that it takes out of the order" with scenarios {
  with_sample(() => {
    _ = send("a", "QUOTA 4\nFILTER scale 10\nFILL\nFILTER off\n")
    exchange("MAG 19", [
      "target ra=269.452083 dec=4.693333 pmra=-802 pmdec=10362 mag=19 epoch=2000",
      "removed R-0201",
      "removed R-0208",
      "removed R-0310",
      "removed R-1422",
      "OK found 2 plates, 1963-08-14 to 1987-07-19",
    ])
    set_magnitude("9.5", all_11)
    expect_plates("ORDER", "", "order has 0 of 4 plates")
  })
}

const too_faint = "ERR too_faint first DROP the added plates whose limit is below that magnitude:"

test "a refused MAG names the added plates that are in the way, and no others" with scenarios {
  with_sample(() => {
    _ = send("a", "ADD B-1187\nADD B-0412\nADD R-0201\nQUOTA 20\nFILL\n")
    exchange("MAG 15", ["{too_faint} B-0412 B-1187"])
    exchange("MAG 13.8", ["{too_faint} B-0412"])
    expect_magnitude("9.5")
    expect send("a", "ORDER\n").ends_with("\nOK order has 11 of 20 plates\n")

    _ = send("a", "DROP B-0412\nDROP B-1187\n")
    set_magnitude("15", deepest_8, removed: ["B-1180"])
    expect send("a", "ORDER\n").ends_with("\nOK order has 8 of 20 plates\n")
  })
}

test "MAG is refused while it would lose a plate that was added" with scenarios {
  with_sample(() => {
    _ = send("a", "QUOTA 3\nADD R-0201\nFILL\nBROWSE B-1180\n")
    order = send("a", "ORDER\n")
    exchange("MAG 15.001", ["{too_faint} R-0201"])
    expect send("a", "ORDER\n") == order
    expect_plates("NEXT", "B-1187", "plate 3 of 11")

    set_magnitude("15", deepest_8, removed: ["B-0412"])
    exchange("DROP R-0201", ["OK order has 1 of 3 plates"])
    set_magnitude("22", "0 plates", removed: ["S-2208"])
    expect_plates("ORDER", "", "order has 0 of 3 plates")
  })
}

test "a drop outlasts a magnitude that doesn't find its plate" with scenarios {
  with_sample(() => {
    _ = send("a", "QUOTA 1\nDROP B-0412\n")
    set_magnitude("22", "0 plates")
    set_magnitude("9.5", all_11)
    expect ask("FILL") == "B-1187"
  })
}

test "MAG keeps the star's epoch, and takes -0 for the 0 that's already set" with scenarios {
  with_server([record("A1", "1900-01-01")], () => {
    _ = send("a", "TARGET 180 0 1 2 12 2016.5\nSEARCH\n")
    for line in ["MAG 0", "MAG -0"] {
      exchange(line, [
        "target ra=180.000000 dec=0.000000 pmra=1 pmdec=2 mag=0 epoch=2016.5",
        "OK found 1 plate, 1900-01-01 to 1900-01-01",
      ])
    }
  })
}
