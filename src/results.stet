// What a search found for one target.
import ./catalog { Catalog, PlateNumber }
import ./plate { Plate, Point }
import ./sky { Target }

pub type Results {
  pub readonly catalog: Frozen<Catalog>,
  pub readonly target: Target,
  pub readonly found: List<PlateNumber>,
}
  // These are exactly the plates that show the target, each once, in the catalog's order.
  claim every number in @found { number < @catalog.plates.size }
  claim every number, plate in @catalog.plates { @found.has(number) == plate.shows(@target) }
  claim every later in 1..@found.size { @found[later - 1] < @found[later] }

pub fn search(catalog: Frozen<Catalog>, target: Target) -> Results {
  claim identical(result.catalog, catalog) and identical(result.target, target)

  var found = List<PlateNumber>()
  for number, plate in catalog.plates {
    if plate.shows(target) { found.push(number) }
  }

  Results { catalog, target, found }
}

// A plate that was found, and where to look on it.
pub data Sighting { plate: read Plate, spot: Point }

pub fn Results.sighting(self, number: PlateNumber) -> Sighting {
  plate = @catalog.plates[number]
  Sighting { plate, spot: plate.locate(@target) else panic("a found plate covers the target") }
}

const page_size = 20

// With nothing found, there's one empty page.
pub fn Results.page_count(self) -> Int { max(@found.size.ceil_div(page_size), 1) }

// Pages are counted from 1.
pub fn Results.page(self, page: Int) -> [PlateNumber]? {
  if not (1 <= page <= @page_count()) { return none }
  @found[(page - 1) * page_size..].first_items(page_size)
}
