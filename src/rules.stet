// What each command has to do, which `Session.answer` is proved to follow. None of this runs.
//
// It mustn't call the code that carries out a command, or one slip would change both. All that it
// shares with that code is a plate's rank, which is tested.
import ./catalog { PlateNumber }
import ./command { Command }
import ./filter { Change, Filter }
import ./order { Order }
import ./refusal { Refusal }
import ./results { Results }
import ./sky { Target }

// Why a command has to be refused once there are results, or none if it has to be carried out.
pub spec fn refusal(results: Results, command: Command) -> Refusal? {
  order = results.order
  match command {
    :magnitude(magnitude) => {
      plates = in_the_way(results, magnitude)
      if plates.is_empty() { none } else { :too_faint(plates) }
    }
    :list(page) => if page == 1 or 0 < 20 * (page - 1) < results.passing.size {
      none
    } else {
      :no_page
    }
    :browse(none) => if results.passing.is_empty() { :no_more } else { none }
    :next => refusal_at_end(results, results.passing.size - 1)
    :previous => refusal_at_end(results, 0)
    :quota(quota) => if quota < order.plates.size { :over_quota } else { none }
    :browse(id) => {
      if refusal_of_plate(results, id) is some(reason) { return reason }
      if named(results, id) is some(plate) and results.passing.has(plate) {
        none
      } else {
        :filtered
      }
    }
    :drop(id) => refusal_of_plate(results, id)
    :add(id) => {
      if refusal_of_plate(results, id) is some(reason) { return reason }
      if named(results, id) is some(plate) and order.plates.has(plate) {
        return if order.added.has(plate) { :already_ordered } else { none }
      }

      if order.plates.size == order.quota { :order_full } else { none }
    }
    :target(_) | :search | :show_filter | :filter(_) | :fill | :unfill | :order | :help | :quit =>
      none
  }
}

// The added plates that are too shallow for this magnitude, in the order's own sequence.
spec fn in_the_way(results: Results, magnitude: F64) -> [PlateNumber] {
  results.order.added.keys().sorted().filter(plate => is_too_shallow(results, plate, magnitude))
}

pub spec fn is_too_shallow(results: Results, plate: PlateNumber, magnitude: F64) -> Bool {
  results.catalog.plates.get(plate) is some(glass) and magnitude > glass.limiting_magnitude
}

// The plates that have left an order, in its own sequence.
pub spec fn taken_out(was: Order, order: Order) -> [PlateNumber] {
  was.plates.keys().sorted().filter(plate => not order.plates.has(plate))
}

spec fn refusal_at_end(results: Results, end: Int) -> Refusal? {
  at = results.browsed_index else return :not_browsing
  if at == end { :no_more } else { none }
}

spec fn refusal_of_plate(results: Results, id: Text?) -> Refusal? {
  match named(results, id) {
    some(plate) => if results.found.has(plate) { none } else { :not_found }
    none => if id is none { :not_browsing } else { :unknown_plate }
  }
}

// The catalog's plate with this id, or with no id, the one that is being browsed.
spec fn named(results: Results, id: Text?) -> PlateNumber? {
  if id is some(given) {
    return results.catalog.plates.find_where(plate => plate.id == given)
  }

  results.passing.get(try results.browsed_index)
}

// How a target's first search leaves things. Which plates it finds is a claim on Results.
pub spec fn is_fresh(results: Results) -> Bool {
  order = results.order
  order.plates.is_empty()
    and order.added.is_empty()
    and order.dropped.is_empty()
    and order.quota == 10
    and results.filter == Filter {}
    and results.browsed_index is none
}

// What a command that isn't refused makes of the results.
pub spec fn is_carried_out(before: Results, command: Command, after: Results) -> Bool {
  if command is :magnitude(magnitude) and magnitude == before.target.magnitude {
    return identical(after, before)
  }

  identical(after.catalog, before.catalog)
    and is_searched(before, command, after)
    and is_filtered(before, command, after)
    and is_browsed(before, command, after)
    and is_ordered(before, command, after)
}

// Which plates are found for a target is a claim on Results.
spec fn is_searched(before: Results, command: Command, after: Results) -> Bool {
  match command {
    :magnitude(magnitude) => identical(after.target, Target { ..before.target, magnitude })
    else => identical(after.target, before.target) and identical(after.found, before.found)
  }
}

// Which plates pass a filter is a claim on Results.
spec fn is_filtered(before: Results, command: Command, after: Results) -> Bool {
  match command {
    :filter(:off) => after.filter == Filter {}
    :filter(change) => is_changed(before.filter, change, after.filter)
    :magnitude(_) => identical(after.filter, before.filter)
    else => identical(after.filter, before.filter) and after.passing == before.passing
  }
}

// The condition of that kind is replaced, and the others are as they were.
spec fn is_changed(was: Filter, change: Change, filter: Filter) -> Bool {
  filter.dates == (if change is :dates(dates) { dates } else { was.dates })
    and filter.depth == (if change is :depth(depth) { depth } else { was.depth })
    and filter.scale == (if change is :scale(scale) { scale } else { was.scale })
    and filter.clear == (if change is :clear(clear) { clear } else { was.clear })
}

spec fn is_browsed(before: Results, command: Command, after: Results) -> Bool {
  index = after.browsed_index
  match command {
    :filter(_) | :magnitude(_) => match named(before, none) {
      some(plate) if after.passing.has(plate) => named(after, none) == plate
      else => index is none
    }
    :browse(none) => index == 0
    :browse(id) => index is some(at) and before.passing.get(at) == named(before, id)
    :next => before.browsed_index is some(from) and index is some(at) and at == from + 1
    :previous => before.browsed_index is some(from) and index is some(at) and at == from - 1
    else => index == before.browsed_index
  }
}

spec fn is_ordered(before: Results, command: Command, after: Results) -> Bool {
  (was, order) = (before.order, after.order)
  match command {
    :magnitude(_) => order.quota == was.quota
      and identical(order.added, was.added)
      and identical(order.dropped, was.dropped)
      and every plate: PlateNumber {
        order.plates.has(plate) == (was.plates.has(plate) and after.found.has(plate))
      }
    :quota(quota) => order.quota == quota
      and identical(order.plates, was.plates)
      and identical(order.added, was.added)
      and identical(order.dropped, was.dropped)
    :add(id) => named(before, id) is some(plate) and is_decided(was, order, plate, is_wanted: true)
    :drop(id) =>
      named(before, id) is some(plate) and is_decided(was, order, plate, is_wanted: false)
    :fill => keeps_choices(was, order)
      and chooses_only_passing(before, order)
      and leaves_no_place(before, order)
      and serves_each_year(before, order)
      and takes_the_best(before, order)
    :unfill => order.quota == was.quota
      and identical(order.added, was.added)
      and identical(order.dropped, was.dropped)
      and every plate: PlateNumber { order.plates.has(plate) == was.added.has(plate) }
    else => identical(order, was)
  }
}

// The plate is now added or else dropped, and all the others are as they were.
spec fn is_decided(was: Order, order: Order, plate: PlateNumber, is_wanted: Bool) -> Bool {
  order.quota == was.quota and every other: PlateNumber {
    if other == plate {
      order.plates.has(other) == is_wanted
        and order.added.has(other) == is_wanted
        and order.dropped.has(other) != is_wanted
    } else {
      order.plates.has(other) == was.plates.has(other)
        and order.added.has(other) == was.added.has(other)
        and order.dropped.has(other) == was.dropped.has(other)
    }
  }
}

// A fill keeps the plates that are there, and leaves out those that the caller dropped. What it
// chooses doesn't count as added.
spec fn keeps_choices(was: Order, order: Order) -> Bool {
  order.quota == was.quota and identical(order.added, was.added) and every plate: PlateNumber {
    order.dropped.has(plate) == was.dropped.has(plate)
      and if was.plates.has(plate) {
        order.plates.has(plate)
      } else {
        not (order.plates.has(plate) and was.dropped.has(plate))
      }
  }
}

spec fn chooses_only_passing(before: Results, order: Order) -> Bool {
  every plate in order.plates { before.order.plates.has(plate) or before.passing.has(plate) }
}

// No place stays empty that a usable plate could take.
spec fn leaves_no_place(before: Results, order: Order) -> Bool {
  order.plates.size == order.quota
    or every plate in before.passing { order.plates.has(plate) or before.order.dropped.has(plate) }
}

// A fill only gives a year a second plate if every year with a usable plate has one.
pub spec fn serves_each_year(before: Results, order: Order) -> Bool {
  every chosen in before.passing {
    every twin in order.plates {
      if twin != chosen
          and year_of(before, twin) == year_of(before, chosen)
          and order.plates.has(chosen)
          and not before.order.plates.has(chosen) {
        every other in before.passing {
          before.order.dropped.has(other) or has_year(before, order, year_of(before, other))
        }
      }
    }
  }
}

// Within a year, a fill takes no plate while it leaves a usable one that is better.
pub spec fn takes_the_best(before: Results, order: Order) -> Bool {
  every chosen in before.passing {
    every left in before.passing {
      if year_of(before, left) == year_of(before, chosen)
          and order.plates.has(chosen)
          and not before.order.plates.has(chosen)
          and not order.plates.has(left)
          and not before.order.dropped.has(left) {
        is_better(before, chosen, left)
      }
    }
  }
}

pub spec fn year_of(results: Results, plate: PlateNumber) -> Int? {
  results.catalog.plates.get(plate)?.date.year
}

pub spec fn has_year(results: Results, order: Order, year: Int?) -> Bool {
  any plate in order.plates { year_of(results, plate) == year }
}

// A lower rank is better, and of two plates that are as good, the older is.
pub spec fn is_better(results: Results, a: PlateNumber, b: PlateNumber) -> Bool {
  if results.rank(a) returns first {
    if results.rank(b) returns second { first < second or (first == second and a < b) }
  }
}
