// The archive's plates. They never change while the server runs, so all callers share one copy.
import io
import json { Json }
import settings
import ./plate { Plate, PlateId }

// A plate's position in the catalog. A later plate has a higher number.
pub type PlateNumber = Size

pub type Catalog { pub readonly plates: List<Plate>, numbers: Map<Text, PlateNumber> }
  // An id leads back to its own plate, so no plate is listed under two numbers.
  claim every number, plate in @plates { @numbers.get(plate.id) == number }
  // The oldest plate is first, and plates of one date go by id.
  claim every later, plate in @plates {
    every earlier in @plates[..later] {
      earlier.date < plate.date or (earlier.date == plate.date and earlier.id < plate.id)
    }
  }
  // An id leads to no other plate.
  claim every id, number in @numbers { number < @plates.size and @plates[number].id == id }

pub data RepeatedId { id: Text }

pub fn Catalog.new(take plates: List<Plate>) -> Catalog fails RepeatedId {
  // No plate is lost, and only a repeated id is refused.
  claim if succeeds { is_permutation(result.plates, old plates) }
  claim fails == not (old plates).all_distinct(plate => plate.id)

  plates.sort_by(plate => (plate.date, plate.id[..]))
  proof permutation_distinct(plates, old plates, plate => plate.id)
  var numbers = Map<Text, PlateNumber>()
  for number, plate in plates {
    invariant every id, earlier in numbers { earlier < number and plates[earlier].id == id }

    if numbers.has(plate.id) { fail RepeatedId { id: plate.id } }
    numbers[plate.id] = number
  }

  prove every number in 0..plates.size { numbers.get(plates[number].id) == number }
  Catalog { plates, numbers }
}

pub fn Catalog.number_of(self, id: Str) -> PlateNumber? {
  claim result == @plates.find_where(plate => plate.id == id)

  @numbers.get(id)
}

// One bad record refuses the whole file. Skipping it would tell callers that its plate missed
// their star.
pub fn load(file: Path) -> Catalog {
  plates = settings.json_file<List<Plate>>(file) catch problem {
    record = first_bad_record(file) else fail problem
    fail settings.invalid("--catalog", "{record}: {problem}")
  }

  Catalog.new(plates) catch RepeatedId(repeated) {
    fail settings.invalid("--catalog", "two plates have the id {repeated.id}")
  }
}

// `settings.json_file` only says on which line it failed, so this reads the file again to name the
// record. Returns none if no one record is at fault, or the file can't be read twice.
fn first_bad_record(file: Path) -> LogLine? {
  // Opening a pipe again could wait forever.
  if (io.stat(file) catch _ { return none })?.kind != :file { return none }
  text = io.read_text(file) catch _ { return none }

  // It has to be just as strict as `settings.json_file`, to stop at the same record.
  is_lenient = Env.get("STET_UNKNOWN_KEYS") == "warn"
  _ = json.decode_strict<List<Plate>>(text, ignores_unknown_names: is_lenient) catch error {
    return name_of_record(text, try record_index(error.path))
  }

  none
}

// The path of an error inside a record begins with the record's index, as in [11].date. An error
// about the whole file has no such path.
fn record_index(path: Str) -> Int? {
  after_bracket = try path.strip_prefix("[")
  (index, _) = after_bracket.cut(']')
  index.to_int()
}

expect record_index("[11].cracks[2]") == 11
expect record_index("") is none

// A bad record can't be read as a Plate. This reads its id alone, and skips the other fields.
data IdOnly is Json { id: PlateId }

// Some Windows tools begin a file with this. The JSON decoders skip it, but `json.Parts` doesn't.
const byte_order_mark = "\u{feff}"

fn name_of_record(text: Str, index: Int) -> LogLine {
  // The records are stepped over as text, since parsing them all would take too much memory.
  var records = json.Parts.of(text.trim_prefix(byte_order_mark))
  for _ in 0..index { _ = records.next_item() }

  record = records.next_item() else panic("the error was in this record")
  match json.try_decode<IdOnly>(record) {
    some(IdOnly { id }) => "record {index + 1} (id {id})"
    none => "record {index + 1}"
  }
}
