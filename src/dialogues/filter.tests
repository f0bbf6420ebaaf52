// FILTER, and what it does to the list, to browsing and to FILL.
import server/scenarios
import ./caller { ask, gist, no_search, set_up }
import ./records { Record, yearly_plates }
import ./server { barnards_star, found_11, with_barnards_star, with_call }

with scenarios

test "conditions add up, and each can be replaced or removed" {
  with_barnards_star(() => {
    expect ask("FILTER") == ["filter none", "OK passing 11 of 11"]
    expect gist("FILTER dates 1904-07-02 1938") == "OK passing 6 of 11"
    expect gist("FILTER scale 60") == "OK passing 5 of 11"
    expect gist("FILTER clear 3") == "OK passing 4 of 11"
    expect ask("FILTER depth 6")
      == ["filter dates=1904-07-02..1938-12-31 depth=6 scale=60 clear=3", "OK passing 2 of 11"]
    expect ask("LIST") == [
      "plate R-0208 1916-07-09 x=63.24 y=52.10 limit=15.5 scale=10",
      "plate A-2291 1927-07-21 x=90.95 y=247.47 limit=17 scale=60",
      "OK page 1 of 1",
    ]
    expect gist("filter DEPTH Off") == "OK passing 4 of 11"
    expect gist("FILTER scale 200") == "OK passing 5 of 11"
    expect gist("LIST") == "B-1187 R-0201 R-0208 R-0310 A-2291; OK page 1 of 1"
    expect ask("FILTER off") == ["filter none", "OK passing 11 of 11"]
  })
}

test "a filter that isn't understood changes nothing" {
  with_barnards_star(() => {
    expect gist("FILTER scale 60") == "OK passing 6 of 11"
    for words in ["color 3", "depth", "dates 1930"] { expect gist("FILTER {words}") == "ERR usage" }
    for words in [
      "dates 1939 1930",
      "dates 1900-02-29 1910",
      "dates 1799 1900",
      "depth -1",
      "scale 0",
      "clear nan",
    ] {
      expect gist("FILTER {words}") == "ERR bad_value"
    }

    expect ask("FILTER") == ["filter scale=60", "OK passing 6 of 11"]
  })
}

test "a filter that passes nothing outlasts a second search, but not a new target" {
  with_barnards_star(() => {
    expect gist("FILTER dates 1800 1850") == "OK passing 0 of 11"
    expect ask("LIST") == ["OK page 1 of 1"]
    expect gist("BROWSE") == "ERR no_more"
    expect gist("BROWSE B-0412") == "ERR filtered"
    expect gist("FILL") == "OK order has 0 of 10 plates"
    expect ask("SEARCH") == [found_11]
    expect gist("FILTER") == "OK passing 0 of 11"

    expect gist("TARGET {barnards_star} 9.5") == "OK target set"
    for line in ["FILTER", "FILTER off", "UNFILL"] { expect ask(line) == [no_search] }
    expect ask("SEARCH") == [found_11]
    expect ask("FILTER") == ["filter none", "OK passing 11 of 11"]
  })
}

test "a plate that is exactly deep enough passes" {
  with_barnards_star(() => {
    expect gist("TARGET {barnards_star} 12.4") == "OK target set"
    expect ask("SEARCH") == [found_11]
    expect gist("FILTER depth 1.1") == "OK passing 11 of 11"
    expect gist("BROWSE B-0412") == "B-0412; OK plate 1 of 11"
    expect gist("FILTER depth 1.101") == "OK passing 10 of 11"
  })
}

test "a star that is exactly on a bound is on its inclusive side" {
  square = Record { id: "a", ra: 10.0, dec: 20.0, width_mm: 100.0, height_mm: 100.0 }
  plates = [
    square,
    Record { ..square, id: "b", date: "1900-06-01", arcsec_per_mm: 600.0 },
    Record { ..square, id: "c", date: "1901-01-01", cracks: [[(50.0, 53.0)]] },
    Record { ..square, id: "d", date: "1902-01-01", cracks: [[(50.0, 52.999)]] },
    Record { ..square, id: "e", date: "1903-01-01", width_mm: 6.0, height_mm: 6.0 },
  ]
  with_call(plates, () => {
    set_up(["TARGET 10 20 0 0 9", "SEARCH", "QUOTA 1"])
    expect ask("LIST") == [
      "plate a 1900-01-01 x=50.00 y=50.00 limit=15 scale=60",
      "plate b 1900-06-01 x=50.00 y=50.00 limit=15 scale=600",
      "plate c 1901-01-01 x=50.00 y=50.00 limit=15 scale=60",
      "plate d 1902-01-01 x=50.00 y=50.00 limit=15 scale=60 near_crack",
      "plate e 1903-01-01 x=3.00 y=3.00 limit=15 scale=60",
      "OK page 1 of 1",
    ]
    expect gist("FILL") == "a; OK order has 1 of 1 plate"
    for (bound, count) in [("3", 4), ("50", 2), ("50.000001", 0)] {
      expect gist("FILTER clear {bound}") == "OK passing {count} of 5"
    }
  })
}

test "the pages hold only the plates that pass" {
  with_call(yearly_plates(85), () => {
    set_up(["TARGET 180 0 0 0 12", "SEARCH", "FILTER dates 1930 1950"])
    first_page = List.filled_by(20, at => "P{1930 + at}")
    expect gist("LIST") == "{first_page.join(" ")}; OK page 1 of 2"
    expect gist("LIST 2") == "P1950; OK page 2 of 2"
    expect gist("LIST 3") == "ERR no_page"
  })
}

test "browsing keeps its plate while that passes, and sees no plate that doesn't" {
  with_barnards_star(() => {
    expect gist("BROWSE R-0208") == "R-0208; OK plate 5 of 11"
    expect gist("FILTER scale 10") == "OK passing 4 of 11"
    expect gist("NEXT") == "R-0310; OK plate 3 of 4"
    expect gist("NEXT") == "R-1422; OK plate 4 of 4"
    expect gist("NEXT") == "ERR no_more"
    expect gist("BROWSE A-2291") == "ERR filtered"
    expect gist("BROWSE P-0067") == "ERR not_found"

    expect gist("FILTER clear 20") == "OK passing 2 of 11"
    for line in ["PREV", "DROP"] { expect gist(line) == "ERR not_browsing" }
    expect gist("FILTER off") == "OK passing 11 of 11"
    for line in ["PREV", "DROP"] { expect gist(line) == "ERR not_browsing" }
  })
}

test "an order is filled from what passes, and outlasts a change of filter" {
  with_barnards_star(() => {
    set_up(["FILTER dates 1900 1919", "ADD S-2208", "QUOTA 4"])
    expect gist("FILL") == "B-1187 R-0208 R-0310 S-2208; OK order has 4 of 4 plates"
    expect gist("FILTER scale 10") == "OK passing 3 of 11"
    expect gist("ORDER") == "B-1187 R-0208 R-0310 S-2208; OK order has 4 of 4 plates"

    expect ask("ADD B-1187") == ["OK order has 4 of 4 plates"]
    expect gist("ADD B-1187") == "ERR already_ordered"
    expect ask("DROP R-0208") == ["OK order has 3 of 4 plates"]
    for _ in 0..2 { expect ask("UNFILL") == ["OK order has 2 of 4 plates"] }
    expect gist("FILL") == "B-1187 R-0201 R-0310 S-2208; OK order has 4 of 4 plates"
  })
}

test "a plate in the order takes its year's turn, though it doesn't pass" {
  with_barnards_star(() => {
    set_up(["ADD B-1180", "FILTER clear 3", "FILTER dates 1904 1916", "QUOTA 2"])
    expect gist("FILL") == "B-1180 R-0208; OK order has 2 of 2 plates"
    expect ask("QUOTA 10") == ["OK order has 2 of 10 plates"]
    expect gist("FILL") == "B-1180 B-1187 R-0201 R-0208; OK order has 4 of 10 plates"
    expect ask("UNFILL") == ["OK order has 1 of 10 plates"]
    expect gist("ORDER") == "B-1180; OK order has 1 of 10 plates"
  })
}

test "plates in the order count toward the spacing, though they don't pass" {
  with_call(yearly_plates(61), () => {
    set_up(["TARGET 180 0 0 0 12", "SEARCH", "QUOTA 2"])
    if each(true, false) { set_up(["FILL"]) } else { set_up(["ADD P1900", "ADD P1960"]) }
    set_up(["FILTER dates 1910 1950", "QUOTA 4"])
    expect gist("FILL") == "P1900 P1920 P1940 P1960; OK order has 4 of 4 plates"
  })
}
