// Callers who are at work at the same time don't affect each other.
import tasks
import server/scenarios
import ./caller { ask, call, gist, set_up }
import ./records { Record, yearly_plates }
import ./server { with_server }

with scenarios

// Has three callers each hold a dialogue, given their number and their connection's name.
fn three_at_once(dialogue: concurrent fn(Int, Str)) {
  // With `only: []` there are no faults, and just the order of the server's tasks changes.
  _ = simulate(only: [], () => tasks.map_index(3, at => {
    caller = "caller-{at}"
    call(caller)
    dialogue(at, caller)
  }))
}

test "callers at the same time each get their own results and order" {
  with_server(List.filled_by(3, at => Record { id: "P{at}", ra: F64(at * 90) }), () => {
    three_at_once((at, caller) => {
      for line in ["TARGET {at * 90} 0 0 0 12", "SEARCH"] { set_up([line], caller) }
      expect gist("BROWSE", caller) == "P{at}; OK plate 1 of 1"
      expect gist("ADD", caller) == "OK order has 1 of 10 plates"
      expect gist("ORDER", caller) == "P{at}; OK order has 1 of 10 plates"
    })
  })
}

test "callers at the same time each have their own filter" {
  with_server(yearly_plates(3), () => {
    three_at_once((at, caller) => {
      year = 1900 + at
      for line in ["TARGET 180 0 0 0 12", "SEARCH"] { set_up([line], caller) }
      expect gist("FILL", caller) == "P1900 P1901 P1902; OK order has 3 of 10 plates"
      expect gist("FILTER dates {year} {year}", caller) == "OK passing 1 of 3"
      expect gist("UNFILL", caller) == "OK order has 0 of 10 plates"
      expect gist("LIST", caller) == "P{year}; OK page 1 of 1"
      expect gist("FILL", caller) == "P{year}; OK order has 1 of 10 plates"
    })
  })
}

test "callers at the same time each have their own magnitude" {
  plates = List.filled_by(3, at => Record { id: "P{at}", limiting_magnitude: F64(13 + at) })
  with_server(plates, () => {
    three_at_once((at, caller) => {
      for line in ["TARGET 180 0 0 0 12", "SEARCH", "FILL", "MAG {13 + at}"] {
        set_up([line], caller)
      }

      kept = plates[at..].map(plate => plate.id)
      expect ask("ORDER", caller)[0].contains(" mag={13 + at} ")
      expect gist("ORDER", caller) == "{kept.join(" ")}; OK order has {kept.size} of 10 plates"
    })
  })
}
