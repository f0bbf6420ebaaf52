// The archive's plates. They never change while the server runs, so all callers share one copy.
import settings
import ./plate { Plate }

// A plate's position in the catalog. A later plate has a higher number.
pub type PlateNumber = Size

pub type Catalog { pub readonly plates: List<Plate>, numbers: Map<Text, PlateNumber> }
  // An id leads back to its own plate, so no plate is listed under two numbers.
  claim every number, plate in @plates { @numbers.get(plate.id) == number }

pub data RepeatedId { id: Text }

pub fn Catalog.new(take plates: List<Plate>) -> Catalog fails RepeatedId {
  plates.sort_by(plate => (plate.date, plate.id[..]))
  var numbers = Map<Text, PlateNumber>()
  for number, plate in plates {
    if numbers.has(plate.id) { fail RepeatedId { id: plate.id } }
    numbers[plate.id] = number
  }

  Catalog { plates, numbers }
}

pub fn Catalog.number_of(self, id: Str) -> PlateNumber? { @numbers.get(id) }

// One bad record refuses the whole file. Skipping it would tell callers that its plate missed
// their star.
pub fn load(file: Path) -> Catalog {
  Catalog.new(settings.json_file<List<Plate>>(file)) catch RepeatedId(repeated) {
    fail settings.invalid("--catalog", "two plates have the id {repeated.id}")
  }
}
