// FILL and UNFILL. What they do under a filter is in filter.tests.
import server/scenarios
import ./caller { ask, gist, set_up }
import ./records { Record, yearly_plates }
import ./server { with_call }

with scenarios

test "the server fills an order, and replaces a plate that is dropped" {
  with_call(yearly_plates(61), () => {
    set_up(["TARGET 180 0 0 0 12", "SEARCH", "QUOTA 4"])
    expect gist("FILL") == "P1900 P1920 P1940 P1960; OK order has 4 of 4 plates"
    expect gist("FILL") == "P1900 P1920 P1940 P1960; OK order has 4 of 4 plates"
    expect gist("DROP P1900") == "OK order has 3 of 4 plates"
    expect gist("FILL") == "P1901 P1920 P1940 P1960; OK order has 4 of 4 plates"

    set_up(["QUOTA 6", "ADD P1900", "DROP P1901", "ADD P1950"])
    expect gist("FILL") == "P1900 P1910 P1920 P1940 P1950 P1960; OK order has 6 of 6 plates"
  })
}

test "UNFILL takes out what every fill chose, unless it has since been added" {
  with_call(yearly_plates(5), () => {
    expect gist("UNFILL") == "ERR no_target"
    set_up(["TARGET 180 0 0 0 12", "SEARCH", "QUOTA 2", "ADD P1901", "DROP P1903", "BROWSE"])
    expect ask("UNFILL") == ["OK order has 1 of 2 plates"]
    expect gist("FILL") == "P1901 P1904; OK order has 2 of 2 plates"
    expect ask("QUOTA 4") == ["OK order has 2 of 4 plates"]
    expect gist("FILL") == "P1900 P1901 P1902 P1904; OK order has 4 of 4 plates"
    expect ask("ADD P1902") == ["OK order has 4 of 4 plates"]
    expect gist("ADD P1902") == "ERR already_ordered"
    expect gist("ADD P1903") == "ERR order_full"

    expect ask("UNFILL") == ["OK order has 2 of 4 plates"]
    expect gist("ORDER") == "P1901 P1902; OK order has 2 of 4 plates"
    expect gist("NEXT") == "P1901; OK plate 2 of 5"
    expect ask("QUOTA 5") == ["OK order has 2 of 5 plates"]
    expect gist("FILL") == "P1900 P1901 P1902 P1904; OK order has 4 of 5 plates"
    expect ask("UNFILL all") == ["ERR usage UNFILL"]
  })
}

// With room for one plate, FILL has to choose each of these once those before it are dropped.
fn expect_preference(ids: [Str]) {
  set_up(["QUOTA 1"])
  for id in ids {
    expect gist("FILL") == "{id}; OK order has 1 of 1 plate"
    expect gist("DROP {id}") == "OK order has 0 of 1 plate"
  }

  expect gist("FILL") == "OK order has 0 of 1 plate"
}

test "within a year the server prefers sound glass, then depth, then room" {
  plates = [
    Record {
      id: "chipped",
      date: "1900-01-01",
      limiting_magnitude: 18.0,
      cracks: [[(101.0, 50.0)]],
    },
    Record { id: "edge", date: "1900-02-01", dec: 0.8, limiting_magnitude: 17.0 },
    Record { id: "off-center", date: "1900-03-01", dec: 0.5 },
    Record { id: "centered", date: "1900-04-01" },
    Record { id: "deep", date: "1900-05-01", dec: 0.6, limiting_magnitude: 16.0 },
  ]
  with_call(plates, () => {
    set_up(["TARGET 180 0 0 0 12", "SEARCH"])
    expect_preference(["deep", "centered", "off-center", "chipped", "edge"])
    expect ask("LIST").first_items(3) == [
      "plate chipped 1900-01-01 x=100.00 y=50.00 limit=18 scale=60 near_crack",
      "plate edge 1900-02-01 x=100.00 y=2.00 limit=17 scale=60 near_edge",
      "plate off-center 1900-03-01 x=100.00 y=20.00 limit=15 scale=60",
    ]
  })
}

test "between plates that are as good, the server prefers the oldest" {
  plates = [
    Record { id: "A", date: "1900-09-01" },
    Record { id: "D", date: "1900-05-01" },
    Record { id: "C", date: "1900-05-01" },
    Record { id: "B", date: "1900-01-01" },
  ]
  with_call(plates, () => {
    set_up(["TARGET 180 0 0 0 12", "SEARCH"])
    expect_preference(["B", "C", "D", "A"])
  })
}

test "turning a plate by 180 degrees doesn't break a tie" {
  upright = Record { id: "a", ra: 1.5, dec: 41.69, width_mm: 100.0, height_mm: 100.0 }
  turned = Record { ..upright, id: "b", date: "1900-06-01", rotation: 180.0 }
  with_call([upright, turned], () => {
    set_up(["TARGET 1.7 41.99 0 0 9", "SEARCH"])
    expect_preference(["a", "b"])
  })
}
