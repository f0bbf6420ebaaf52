// What each command has to do, which `Session.answer` is proved to follow. None of this runs.
//
// It only reads fields, and mustn't call the code that carries out a command, or one slip would
// change both.
import ./catalog { PlateNumber }
import ./command { Command }
import ./refusal { Refusal }
import ./results { Results }

// Why a command has to be refused once there are results, or none if it has to be carried out.
pub spec fn refusal(results: Results, command: Command) -> Refusal? {
  order = results.order
  match command {
    :list(page) => if page == 1 or 0 < 20 * (page - 1) < results.found.size {
      none
    } else {
      :no_page
    }
    :browse(none) => if results.found.is_empty() { :no_more } else { none }
    :next => refusal_at_end(results, results.found.size - 1)
    :previous => refusal_at_end(results, 0)
    :quota(quota) => if quota < order.plates.size { :over_quota } else { none }
    :browse(id) | :drop(id) => refusal_of_plate(results, id)
    :add(id) => {
      if refusal_of_plate(results, id) is some(reason) { return reason }
      if named(results, id) is some(plate) and order.plates.has(plate) { return :already_ordered }
      if order.plates.size == order.quota { :order_full } else { none }
    }
    :target(_) | :search | :fill | :order | :help | :quit => none
  }
}

spec fn refusal_at_end(results: Results, end: Int) -> Refusal? {
  at = results.cursor else return :not_browsing
  if at == end { :no_more } else { none }
}

spec fn refusal_of_plate(results: Results, id: Text?) -> Refusal? {
  match named(results, id) {
    some(plate) => if results.found.has(plate) { none } else { :not_found }
    none => if id is none { :not_browsing } else { :unknown_plate }
  }
}

// The catalog's plate with this id, or with no id, the one that is being browsed.
spec fn named(results: Results, id: Text?) -> PlateNumber? {
  if id is some(given) {
    return results.catalog.plates.find_where(plate => plate.id == given)
  }

  results.found.get(try results.cursor)
}
