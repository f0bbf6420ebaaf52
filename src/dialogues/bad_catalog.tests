// What the server says of a catalog that it won't start on.
import json
import server/scenarios
import ./records { Record, catalog_of, object_of, sample_catalog }
import ./server { complaint_about }

with scenarios

test "the server won't start on a bad catalog" {
  (first, second) = (Record { id: "A1" }, Record { id: "A2" })
  (bad, complaint) = each(
    (Record { id: "A1", date: "1950-01-01" }.json(), "two plates have the id"),
    (Record { id: "A 2" }.json(), "with no spaces"),
    (Record { ..second, date: "1900-02-30" }.json(), ":2: date must"),
    (Record { ..second, date: "0190-01-01" }.json(), ":2: date: must be in the years"),
    (Record { ..second, dec: 90.5 }.json(), ":2: dec must"),
    (object_of(second.members() + [`"craks":[]`]), ":2: craks isn't allowed"),
    (Record { ..second, cracks: [[]] }.json(), "must have a point"),
    (Record { ..second, cracks: [[(5.0, 101.0)]] }.json(), "off the glass"),
    (Record { ..second, width_mm: 0.0 }.json(), ":2: width_mm must be 1.0 to 10000.0"),
  )
  expect complaint_about(catalog_of([first.json(), bad])).contains(complaint)
}

test "a file that isn't a JSON list, or repeats an id, has no one record to blame" {
  good = Record { id: "A1" }.json()
  misdated = Record { id: "A2", date: "1900-02-30" }.json()
  (text, complaint) = each(
    ("[{misdated},{good}", `"plates.json" must be JSON, but ends too soon`),
    (good, `"plates.json":1: a value must be a list`),
    ("[{good},{good}]", "--catalog: two plates have the id A1"),
  )
  expect complaint_about(text) == "error: {complaint}\n"
}

test "a repeated id's quote and backslash are escaped" {
  odd = Record { id: `a"b\c` }.json()
  expect complaint_about(catalog_of([odd, odd]))
    == `error: --catalog: two plates have the id "a\x22b\x5cc"` + "\n"
}

test "a bad record is reported before a repeated id" {
  plates = [Record { id: "a" }, Record { id: "a" }, Record { id: "b", date: "1900-02-30" }]
  expect complaint_about(catalog_of(plates.map(plate => plate.json())))
    .contains("record 3 (id b): ")
}

test "the first bad record is named, on one line or many" {
  sample = sample_catalog.utf8_lossy().replace("\n", "")
  misdated = sample.replace(`"date": "1975-06-29"`, `"date": "1975-06-31"`)
  misdated_and_indented = json.pretty(json.parse(misdated).json())
  misdated_and_off_glass = misdated.replace(`"x": 120, "y": 8`, `"x": 400, "y": 0`)
  missing_an_id = sample.replace(`"id": "P-0067", `, "")
  (text, name, reason) = each(
    (misdated, "record 12 (id R-2960): ", "date must be a date"),
    (misdated_and_indented, "record 12 (id R-2960): ", "date must be a date"),
    (misdated_and_off_glass, "record 6 (id R-0208): ", "off the glass"),
    (missing_an_id, "record 4: ", "id is needed"),
  )
  complaint = complaint_about(text)
  expect complaint.contains(name)
  expect complaint.contains(reason)
}

table Fault  | reason: Str      | keeps_id: Bool = true {
  date       | "date must be a date"
  range      | "dec must be"
  wrong_type | "ra must be"
  missing    | "ra is needed"
  twice      | "ra appears twice"
  unknown    | "rotaton isn't allowed"
  off_glass  | "off the glass"
  no_point   | "must have a point"
  bad_id     | "with no spaces" | false
  no_id      | "id is needed"   | false
}

// The members of a record that has this fault, and is otherwise like the good one.
fn Fault.spoil(self, good: Record) -> List<Text> {
  match self {
    :date => Record { ..good, date: "1900-02-30" }.members()
    :range => Record { ..good, dec: 91.0 }.members()
    :wrong_type => members_without("ra", good) + [`"ra":[{"id":"inner"}]`]
    :missing => members_without("ra", good)
    :twice => good.members() + [`"ra":180`]
    :unknown => good.members() + [`"rotaton":1`]
    :off_glass => Record { ..good, cracks: [[(5.0, 500.0)]] }.members()
    :no_point => Record { ..good, cracks: [[]] }.members()
    :bad_id => Record { ..good, id: " {good.id}" }.members()
    :no_id => members_without("id", good)
  }
}

fn members_without(name: Str, record: Record) -> List<Text> {
  record.members().filter(member => not member.starts_with("\"{name}\":"))
}

type Faults = List<Fault?> where it.size <= 12
type Layout = one_line | line_each | indented | byte_order_mark

test "whatever is wrong and however it's laid out, the first bad record is named" (
  faults: Faults,
  layout: Layout,
  ignores_unknown: Bool,
) {
  // The last record is always bad. Each id comes last, and looks like the end of a record.
  all_faults = faults + [Fault.date]
  objects = List.filled_by(all_faults.size, at => {
    good = Record { id: "P{at}}],", cracks: [[(5.0, 5.0)]] }
    members = if all_faults[at] is some(fault) { fault.spoil(good) } else { good.members() }
    object_of(members.reversed())
  })

  one_line = "[{objects.join(",")}]"
  text = match layout {
    :one_line => one_line
    :line_each => catalog_of(objects)
    :indented => json.pretty(one_line)
    :byte_order_mark => "\u{feff}\r\n {one_line}\r\n"
  }

  first = all_faults.find_where(
    fault => fault is some(kind) and not (ignores_unknown and kind is :unknown)
  ) else panic("the last record is bad")
  fault = all_faults[first] else panic("it's bad")
  complaint = complaint_about(text, if ignores_unknown { "STET_UNKNOWN_KEYS=warn" } else { "" })
  last_line = complaint.lines().last() else panic("it says why")
  id = if fault.keeps_id { " (id \"P{first}}],\")" } else { "" }
  expect last_line.contains("record {first + 1}{id}: ")
  expect last_line.contains(fault.reason)
}
