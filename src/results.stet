// What a search found for one target, the caller's filter and place in it, and the order made from
// it.
import bitset { BitSet }
import ./candidates
import ./catalog { Catalog, PlateNumber }
import ./fill
import ./filter { Change, Filter }
import ./order { Order, Quota }
import ./plate { Rank, Sighting }
import ./refusal { Refusal }
import ./rules
import ./sky { Magnitude, Target }

// A place in the list of passing plates, counted from 0. Unlike a PlateNumber, it means another
// plate once the filter or the magnitude changes.
pub type ListIndex = Size

pub type Results {
  pub readonly catalog: Frozen<Catalog>,
  pub readonly target: Target,
  // These are bits, so that a call holds only one list that can be as long as the catalog.
  pub readonly found: BitSet,
  pub readonly filter: Filter = Filter {},
  pub readonly passing: List<PlateNumber>,
  pub readonly order: Order,
  pub readonly browsed_index: ListIndex? = none,
}
  // Exactly the plates that show the target are found.
  claim every number: Int {
    if @found.has(number) { 0 <= number < @catalog.plates.size }
  }
  claim every number, plate in @catalog.plates { @found.has(number) == plate.shows(@target) }
  // Exactly those of them that meet the filter pass, each once, in the catalog's order.
  claim every number in @passing { @found.has(number) }
  claim every number, plate in @catalog.plates {
    @passing.has(number) == (@found.has(number) and @filter.passes(plate, @target))
  }
  claim every later in 1..@passing.size { @passing[later - 1] < @passing[later] }
  claim if @browsed_index is some(index) { index < @passing.size }
  // Only a plate that was found for this target can be ordered.
  claim every number in @order.plates { @found.has(number) }

pub fn search(catalog: Frozen<Catalog>, target: Target) -> Results {
  claim identical(result.catalog, catalog) and identical(result.target, target)
  claim rules.is_fresh(result)

  var found = List<PlateNumber>()
  for number, plate in catalog.plates {
    invariant every earlier in found { earlier < number }
    invariant every earlier in 0..number {
      found.has(earlier) == catalog.plates[earlier].shows(target)
    }

    if plate.shows(target) { found.push(number) }
  }

  Results { catalog, target, found: BitSet.of(found), passing: found, order: Order.new() }
}

pub fn Results.sighting(self, number: PlateNumber) -> Sighting {
  plate = @catalog.plates[number]
  Sighting { plate, spot: plate.locate(@target) else panic("a found plate covers the target") }
}

pub fn Results.rank(self, number: PlateNumber) -> Rank {
  // A NaN would be sorted last, however good its plate was.
  claim not result.negated_limit.is_nan() and not result.negated_clearance.is_nan()

  @sighting(number).rank()
}

pub fn Results.change_filter(edit self, change: Change) {
  claim rules.is_carried_out(old self, :filter(change), self)

  // No filter costs the caller anything that they can't get back.
  claim identical(@order, old @order)
  claim if @filter == Filter {} {
    every number: PlateNumber { @passing.has(number) == (old @found).has(number) }
  }

  @apply_filter(@filter.after(change), @browsed_number())
}

// Searches again for the same star, and carries the caller's work over to what that finds. Returns
// the plates that left the order.
pub fn Results.set_magnitude(edit self, magnitude: Magnitude) -> List<PlateNumber> fails Refusal {
  claim if fails { identical(self, old self) }
  claim if succeeds { result == rules.taken_out((old self).order, @order) }
  claim match rules.refusal(old self, :magnitude(magnitude)) {
    some(reason) => fails reason
    none => succeeds and rules.is_carried_out(old self, :magnitude(magnitude), self)
  }

  // It finds what starting again would, and the caller loses no plate that they asked for.
  claim if succeeds {
    every number: PlateNumber {
      @found.has(number)
        == search(old @catalog, Target { ..old @target, magnitude }).found.has(number)
    }
  }

  claim every number in old @order.added { @order.plates.has(number) }

  if magnitude == @target.magnitude { return [] }

  var corrected = search(@catalog, Target { ..@target, magnitude })

  // An added plate covers the star, so only its limit can keep it from being found.
  prove every number in @order.added {
    corrected.found.has(number) == not (magnitude > @catalog.plates[number].limiting_magnitude)
  }

  proof filter_same(
    @order.added.keys().sorted(),
    number => rules.is_too_shallow(self, number, magnitude),
    number => not corrected.found.has(number),
  )

  var order = copy @order
  removed = order.keep_only(corrected.found)
  corrected.order = order
  corrected.apply_filter(@filter, @browsed_number())
  self = corrected
  removed
}

fn Results.browsed_number(self) -> PlateNumber? { @browsed_index.map(index => @passing[index]) }

// The caller stays on the browsed plate if it passes.
fn Results.apply_filter(edit self, filter: Filter, browsed_number: PlateNumber?) {
  @filter = filter
  @passing = @found.list().filter(number => @filter.passes(@catalog.plates[number], @target))
  @browsed_index = if browsed_number is some(number) { @passing.find(number) } else { none }
}

const page_size = 20

// With no plate passing, there's one empty page.
pub fn Results.page_count(self) -> Int { max(@passing.size.ceil_div(page_size), 1) }

// Pages are counted from 1.
pub fn Results.page(self, page: Int) -> [PlateNumber] fails Refusal {
  // Each page carries on from the one before, so no plate is skipped or listed twice.
  claim if succeeds {
    result == @passing[20 * (page - 1)..min(20 * page, @passing.size)]
  }

  if not (1 <= page <= @page_count()) { fail Refusal.no_page }
  @passing[(page - 1) * page_size..].first_items(page_size)
}

fn Results.found_number(self, id: Str) -> PlateNumber fails Refusal {
  number = @catalog.number_of(id) else fail Refusal.unknown_plate
  if @found.has(number) { number } else { fail Refusal.not_found }
}

// With no id, it begins at the oldest plate.
pub fn Results.browse(edit self, id: Text?) fails Refusal {
  claim if fails { identical(self, old self) }
  claim match rules.refusal(old self, :browse(id)) {
    some(reason) => fails reason
    none => succeeds and rules.is_carried_out(old self, :browse(id), self)
  }

  given = id else return @move_to(0)
  @move_to(@passing.find(@found_number(given)) else fail Refusal.filtered)
}

pub fn Results.next(edit self) fails Refusal {
  claim if fails { identical(self, old self) }
  claim match rules.refusal(old self, :next) {
    some(reason) => fails reason
    none => succeeds and rules.is_carried_out(old self, :next, self)
  }

  @move_by(1)
}

pub fn Results.previous(edit self) fails Refusal {
  claim if fails { identical(self, old self) }
  claim match rules.refusal(old self, :previous) {
    some(reason) => fails reason
    none => succeeds and rules.is_carried_out(old self, :previous, self)
  }

  @move_by(-1)
}

fn Results.move_by(edit self, steps: Int) fails Refusal {
  index = @browsed_index else fail Refusal.not_browsing
  @move_to(index + steps)
}

fn Results.move_to(edit self, index: Int) fails Refusal {
  if not (0 <= index < @passing.size) { fail Refusal.no_more }
  @browsed_index = index
}

// The plate with this id, or with no id, the one that is being browsed.
fn Results.named_number(self, id: Text?) -> PlateNumber fails Refusal {
  claim if succeeds { @found.has(result) }

  if id is some(given) { return @found_number(given) }
  @browsed_number() else fail Refusal.not_browsing
}

pub fn Results.set_quota(edit self, quota: Quota) fails Refusal {
  claim if fails { identical(self, old self) }
  claim match rules.refusal(old self, :quota(quota)) {
    some(reason) => fails reason
    none => succeeds and rules.is_carried_out(old self, :quota(quota), self)
  }

  @order.set_quota(quota)
}

pub fn Results.add(edit self, id: Text?) fails Refusal {
  claim if fails { identical(self, old self) }
  claim match rules.refusal(old self, :add(id)) {
    some(reason) => fails reason
    none => succeeds and rules.is_carried_out(old self, :add(id), self)
  }

  @order.add(@named_number(id))
}

pub fn Results.drop(edit self, id: Text?) fails Refusal {
  claim if fails { identical(self, old self) }
  claim match rules.refusal(old self, :drop(id)) {
    some(reason) => fails reason
    none => succeeds and rules.is_carried_out(old self, :drop(id), self)
  }

  @order.drop(@named_number(id))
}

pub fn Results.fill(edit self) {
  claim rules.is_carried_out(old self, :fill, self)

  var offered = candidates.best_first(self)
  spec best = offered
  hidden = candidates.ordered_but_filtered(self)
  offered.extend(hidden)

  // Every ordered plate is a candidate, before the fill and after it, so none is missed in counting
  // a year's plates.
  prove every candidate in best { offered.has(candidate) }
  prove every candidate in hidden { offered.has(candidate) }
  prove every candidate in offered { best.has(candidate) or hidden.has(candidate) }
  prove every number in @order.plates {
    any candidate in offered { candidate.plate == number }
  }

  fill.fill(edit @order, offered)
  prove every number in @order.plates {
    any candidate in offered { candidate.plate == number }
  }

  prove every candidate in offered {
    rules.year_of(old self, candidate.plate) == candidate.year
      and fill.has_year(@order, offered, candidate.year)
        == rules.has_year(old self, @order, candidate.year)
  }

  prove rules.serves_each_year(old self, @order)
  prove rules.takes_the_best(old self, @order)
}

pub fn Results.unfill(edit self) {
  claim rules.is_carried_out(old self, :unfill, self)

  @order.unfill()
}
