// What a search found for one target, the caller's filter and place in it, and the order made from
// it. The commands that work on them are in the parts.
part results/searching, results/browsing, results/ordering

import bitset { BitSet }
import ./candidates
import ./catalog { Catalog, PlateNumber }
import ./fill
import ./filter { Change, Filter }
import ./order { Order, Quota }
import ./plate { Rank, Sighting }
import ./refusal { Refusal }
import ./rules
import ./sky { Magnitude, Target }

// A place in the list of passing plates, counted from 0. Unlike a PlateNumber, it means another
// plate once the filter or the magnitude changes.
pub type ListIndex = Size

pub type Results {
  pub readonly catalog: Frozen<Catalog>,
  pub readonly target: Target,
  // These are bits, so that a call holds only one list that can be as long as the catalog.
  pub readonly found: BitSet,
  pub readonly filter: Filter = Filter {},
  pub readonly passing: List<PlateNumber>,
  pub readonly order: Order,
  pub readonly browsed_index: ListIndex? = none,
}
  // Exactly the plates that show the target are found.
  claim every number: Int {
    if @found.has(number) { 0 <= number < @catalog.plates.size }
  }
  claim every number, plate in @catalog.plates { @found.has(number) == plate.shows(@target) }
  // Exactly those of them that meet the filter pass, each once, in the catalog's order.
  claim every number in @passing { @found.has(number) }
  claim every number, plate in @catalog.plates {
    @passing.has(number) == (@found.has(number) and @filter.passes(plate, @target))
  }
  claim every later in 1..@passing.size { @passing[later - 1] < @passing[later] }
  claim if @browsed_index is some(index) { index < @passing.size }
  // Only a plate that was found for this target can be ordered.
  claim every number in @order.plates { @found.has(number) }

pub fn Results.sighting(self, number: PlateNumber) -> Sighting {
  plate = @catalog.plates[number]
  Sighting { plate, spot: plate.locate(@target) else panic("a found plate covers the target") }
}

pub fn Results.rank(self, number: PlateNumber) -> Rank {
  // A NaN would be sorted last, however good its plate was.
  claim not result.negated_limit.is_nan() and not result.negated_clearance.is_nan()

  @sighting(number).rank()
}

fn Results.found_number(self, id: Str) -> PlateNumber fails Refusal {
  number = @catalog.number_of(id) else fail Refusal.unknown_plate
  if @found.has(number) { number } else { fail Refusal.not_found }
}

fn Results.browsed_number(self) -> PlateNumber? { @browsed_index.map(index => @passing[index]) }
