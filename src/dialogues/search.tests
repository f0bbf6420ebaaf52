// TARGET, SEARCH and LIST.
import server/scenarios
import ./caller { ask, gist, no_search, set_up }
import ./records { Record, yearly_plates }
import ./server { with_call, with_sample }

with scenarios

test "a search follows the star across 0h, and leaves out shallow plates" {
  plates = [
    Record { id: "late", date: "2000-01-01", ra: 1.0 },
    Record { id: "early", date: "1900-01-01", ra: 358.0 },
    Record { id: "star-had-left", date: "2000-01-01", ra: 358.0 },
    Record { id: "star-hadnt-come", date: "1900-01-01", ra: 1.5 },
    Record { id: "shallow", date: "1950-01-01", ra: 0.0, limiting_magnitude: 11.9 },
  ]
  with_call(plates, () => {
    expect ask("SEARCH") == ["ERR no_target set one with TARGET"]
    expect ask("TARGET 0.5 0 36000 0 12")
      == ["target ra=0.500000 dec=0.000000 pmra=36000 pmdec=0 mag=12 epoch=2000", "OK target set"]
    expect ask("LIST") == [no_search]
    expect ask("SEARCH") == ["OK found 2 plates, 1900-01-01 to 2000-01-01"]
    expect ask("LIST") == [
      "plate early 1900-01-01 x=9.97 y=50.00 limit=15 scale=60",
      "plate late 2000-01-01 x=130.00 y=50.00 limit=15 scale=60",
      "OK page 1 of 1",
    ]
  })
}

test "Polaris is found on the sample's plates of the pole" {
  with_sample(() => {
    set_up(["TARGET 02:31:49.09 +89:15:50.8 44.48 -11.85 2", "SEARCH"])
    expect ask("LIST") == [
      "plate B-0655 1898-11-03 x=92.42 y=115.32 limit=13 scale=179",
      "plate A-2710 1932-02-14 x=180.23 y=350.15 limit=17 scale=60",
      "OK page 1 of 1",
    ]
    expect ask("BROWSE A-2710")[1] == "star ra=37.889220 dec=89.264334"
  })
}

test "a fast southern star is found on a plate that is centered across 0h from it" {
  with_sample(() => {
    set_up(["TARGET 00:05:24.4 -37:21:26.5 5634 -2338 8.6", "SEARCH"])
    expect ask("LIST") == [
      "plate B-0901 1901-10-17 x=66.96 y=120.70 limit=13 scale=179",
      "plate A-2488 1929-09-30 x=191.68 y=227.28 limit=17 scale=60",
      "OK page 1 of 1",
    ]
  })
}

test "a new target clears the results, and a refused one doesn't" {
  with_call([Record { id: "A1" }], () => {
    expect gist("TARGET 180 0 0 0 12") == "OK target set"
    expect ask("SEARCH") == ["OK found 1 plate, 1900-01-01 to 1900-01-01"]
    expect ask("TARGET 10 91 0 0 12")[0].starts_with("ERR bad_value dec is declination")
    expect ask("LIST")
      == ["plate A1 1900-01-01 x=100.00 y=50.00 limit=15 scale=60", "OK page 1 of 1"]

    expect gist("TARGET 10 0 0 0 12") == "OK target set"
    expect ask("LIST") == [no_search]
    expect ask("SEARCH") == ["OK found 0 plates"]
    expect ask("LIST") == ["OK page 1 of 1"]
  })
}

test "the pages list each plate once, oldest first" {
  (count, pages) = each((20, 1), (21, 2), (40, 2), (85, 5))
  plates = yearly_plates(count)
  with_call(plates.reversed(), () => {
    set_up(["TARGET 180 0 0 0 12", "SEARCH"])
    for page in 1..=pages {
      ids = plates[20 * (page - 1)..].first_items(20).map(plate => plate.id)
      expect gist("LIST {page}") == "{ids.join(" ")}; OK page {page} of {pages}"
    }

    for page in [0, -1, pages + 1, Int.max_value()] {
      expect ask("LIST {page}") == ["ERR no_page the list has no such page"]
    }
  })
}

test "plates of one date are listed by id, however the catalog has them" {
  plates = [
    Record { id: "B2", date: "1900-01-01" },
    Record { id: "a1", date: "1900-01-01" },
    Record { id: "A0", date: "1900-01-02" },
    Record { id: "B10", date: "1900-01-01" },
    Record { id: "Z9", date: "1899-12-31" },
  ]
  with_call(each(plates, plates.reversed()), () => {
    set_up(["TARGET 180 0 0 0 12", "SEARCH"])
    expect gist("LIST") == "Z9 B10 B2 a1 A0; OK page 1 of 1"
    expect gist("FILL") == "Z9 B10 B2 a1 A0; OK order has 5 of 10 plates"
  })
}
