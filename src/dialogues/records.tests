// The catalogs that the dialogues run on.
import json

pub const sample_catalog: [u8] = embed "../../sample/plates.json"

// A plate as a catalog's file has it. Unlike a Plate, it can hold values that the server refuses.
pub data Record {
  id: Text,
  date: Text = "1900-01-01",
  ra: F64 = 180.0,
  dec: F64 = 0.0,
  width_mm: F64 = 200.0,
  height_mm: F64 = 100.0,
  arcsec_per_mm: F64 = 60.0,
  limiting_magnitude: F64 = 15.0,
  rotation: F64? = none,
  cracks: List<List<(F64, F64)>> = [],  // Each point is an x and a y.
}

// The members of its JSON object, such as `"ra":180`, beginning with the id.
pub fn Record.members(self) -> List<Text> {
  var members: List<Text> = [
    "\"id\":{json.encode(@id)}",
    "\"date\":\"{@date}\"",
    "\"ra\":{@ra}",
    "\"dec\":{@dec}",
    "\"width_mm\":{@width_mm}",
    "\"height_mm\":{@height_mm}",
    "\"arcsec_per_mm\":{@arcsec_per_mm}",
    "\"limiting_magnitude\":{@limiting_magnitude}",
  ]
  if @rotation is some(rotation) { members.push("\"rotation\":{rotation}") }
  if not @cracks.is_empty() {
    members.push("\"cracks\":[{@cracks.map(crack => crack_json(crack)).join(",")}]")
  }

  members
}

fn crack_json(crack: [(F64, F64)]) -> Text {
  points = crack.map(((x, y)) => object_of(["\"x\":{x}", "\"y\":{y}"]))
  "[{points.join(",")}]"
}

pub fn object_of(members: [Text]) -> Text { "\{{members.join(",")}}" }

pub fn Record.json(self) -> Text { object_of(@members()) }

// It has one object on each line.
pub fn catalog_of(objects: [Text]) -> Text { "[{objects.join(",\n")}]" }

// The plates P1900, P1901 and so on, one for each year.
pub fn yearly_plates(count: Size) -> List<Record> {
  List.filled_by(count, at => Record { id: "P{1900 + at}", date: "{1900 + at}-06-01" })
}
