// SEARCH and MAG, which decide what's found, and FILTER, which decides what passes.
part of results

pub fn search(catalog: Frozen<Catalog>, target: Target) -> Results {
  claim identical(result.catalog, catalog) and identical(result.target, target)
  claim rules.is_fresh(result)

  var found = List<PlateNumber>()
  for number, plate in catalog.plates {
    invariant every earlier in found { earlier < number }
    invariant every earlier in 0..number {
      found.has(earlier) == catalog.plates[earlier].shows(target)
    }

    if plate.shows(target) { found.push(number) }
  }

  Results { catalog, target, found: BitSet.of(found), passing: found, order: Order.new() }
}

// Searches again for the same star, and carries the caller's work over to what that finds. Returns
// the plates that left the order.
pub fn Results.search_again_at(edit self, magnitude: Magnitude) -> List<PlateNumber> fails Refusal {
  claim if fails { identical(self, old self) }
  claim if succeeds { result == rules.taken_out((old self).order, @order) }
  claim match rules.refusal(old self, :magnitude(magnitude)) {
    some(reason) => fails reason
    none => succeeds and rules.is_carried_out(old self, :magnitude(magnitude), self)
  }

  // It finds what starting again would, and the caller loses no plate that they asked for.
  claim if succeeds {
    every number: PlateNumber {
      @found.has(number)
        == search(old @catalog, Target { ..old @target, magnitude }).found.has(number)
    }
  }

  claim every number in old @order.added { @order.plates.has(number) }

  // 0 and -0 are equal but print differently, so going on would change the target's line for a MAG
  // that has to change nothing.
  if magnitude == @target.magnitude { return [] }

  // An added plate covers the star, so only its limit can keep it from being found again.
  too_shallow = @order.added_oldest_first()
    .filter(number => magnitude > @catalog.plates[number].limiting_magnitude)
  proof filter_same(
    @order.added.keys().sorted(),
    number => rules.is_too_shallow(self, number, magnitude),
    number => magnitude > @catalog.plates[number].limiting_magnitude,
  )

  if not too_shallow.is_empty() { fail Refusal.too_faint(too_shallow) }

  var corrected = search(@catalog, Target { ..@target, magnitude })
  var order = copy @order
  removed = order.keep_only(corrected.found)
  corrected.order = order
  corrected.apply_filter(@filter, @browsed_number())
  self = corrected
  removed
}

pub fn Results.change_filter(edit self, change: Change) {
  claim rules.is_carried_out(old self, :filter(change), self)

  // No filter costs the caller anything that they can't get back.
  claim identical(@order, old @order)
  claim if @filter == Filter {} {
    every number: PlateNumber { @passing.has(number) == (old @found).has(number) }
  }

  @apply_filter(@filter.after(change), @browsed_number())
}

// The caller stays on the browsed plate if it passes.
fn Results.apply_filter(edit self, filter: Filter, browsed_number: PlateNumber?) {
  @filter = filter
  @passing = @found.list().filter(number => @filter.passes(@catalog.plates[number], @target))
  @browsed_index = if browsed_number is some(number) { @passing.find(number) } else { none }
}
