// The archive's plates. They never change while the server runs, so all callers share one copy.
import settings
import ./plate { Plate }

// A plate's position in the catalog. A later plate has a higher number.
pub type PlateNumber = Size

pub type Catalog { pub readonly plates: List<Plate>, numbers: Map<Text, PlateNumber> }
  // An id leads back to its own plate, so no plate is listed under two numbers.
  claim every number, plate in @plates { @numbers.get(plate.id) == number }
  // The oldest plate is first, and plates of one date go by id.
  claim every later, plate in @plates {
    every earlier in @plates[..later] {
      earlier.date < plate.date or (earlier.date == plate.date and earlier.id < plate.id)
    }
  }
  // An id leads to no other plate.
  claim every id, number in @numbers { number < @plates.size and @plates[number].id == id }

pub data RepeatedId { id: Text }

pub fn Catalog.new(take plates: List<Plate>) -> Catalog fails RepeatedId {
  // No plate is lost, and only a repeated id is refused.
  claim if succeeds { is_permutation(result.plates, old plates) }
  claim fails == not (old plates).all_distinct(plate => plate.id)

  plates.sort_by(plate => (plate.date, plate.id[..]))
  proof permutation_distinct(plates, old plates, plate => plate.id)
  var numbers = Map<Text, PlateNumber>()
  for number, plate in plates {
    invariant every id, earlier in numbers { earlier < number and plates[earlier].id == id }

    if numbers.has(plate.id) { fail RepeatedId { id: plate.id } }
    numbers[plate.id] = number
  }

  prove every number in 0..plates.size { numbers.get(plates[number].id) == number }
  Catalog { plates, numbers }
}

pub fn Catalog.number_of(self, id: Str) -> PlateNumber? {
  claim result == @plates.find_where(plate => plate.id == id)

  @numbers.get(id)
}

// One bad record refuses the whole file. Skipping it would tell callers that its plate missed
// their star.
pub fn load(file: Path) -> Catalog {
  Catalog.new(settings.json_file<List<Plate>>(file)) catch RepeatedId(repeated) {
    fail settings.invalid("--catalog", "two plates have the id {repeated.id}")
  }
}
