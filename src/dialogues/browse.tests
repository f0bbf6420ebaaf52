// BROWSE, NEXT and PREV.
import server/scenarios
import ./caller { ask, gist, set_up }
import ./records { Record, yearly_plates }
import ./server { with_call }

with scenarios

test "browsing shows the edges, and the cracks from nearest to farthest" {
  plates = [
    Record {
      id: "cracked",
      date: "1900-01-01",
      cracks: [[(0.0, 0.0)], [(80.0, 0.0), (80.0, 90.0), (95.0, 100.0)]],
    },
    Record { id: "whole", date: "2000-01-01" },
  ]
  with_call(plates, () => {
    set_up(["TARGET 180.5 0 0 -9000 12", "SEARCH"])
    expect ask("BROWSE") == [
      "plate cracked 1900-01-01 x=70.00 y=65.00 limit=15 scale=60",
      "star ra=180.500000 dec=0.249992",
      "edges left=70.00 right=130.00 bottom=65.00 top=35.00",
      "crack distance=10.00 path=80.00,0.00;80.00,90.00;95.00,100.00",
      "crack distance=95.52 path=0.00,0.00",
      "OK plate 1 of 2",
    ]
    expect ask("NEXT") == [
      "plate whole 2000-01-01 x=70.00 y=50.00 limit=15 scale=60",
      "star ra=180.500000 dec=0.000000",
      "edges left=70.00 right=130.00 bottom=50.00 top=50.00",
      "OK plate 2 of 2",
    ]
  })
}

test "each browsed plate has its own date's position, both marks and every crack" {
  chipped = Record {
    id: "last",
    date: "2000-01-01",
    dec: -0.8,
    cracks: [[(100.0, 10.0)], [(200.0, 100.0)], [(100.0, 97.0)], [(0.0, 0.0)]],
  }

  with_call(yearly_plates(3) + [chipped], () => {
    set_up(["TARGET 180 0 0 3600 12", "SEARCH"])
    expect ask("BROWSE last") == [
      "plate last 2000-01-01 x=100.00 y=98.00 limit=15 scale=60 near_edge near_crack",
      "star ra=180.000000 dec=0.000000",
      "edges left=100.00 right=100.00 bottom=98.00 top=2.00",
      "crack distance=1.00 path=100.00,97.00",
      "crack distance=88.00 path=100.00,10.00",
      "crack distance=100.02 path=200.00,100.00",
      "crack distance=140.02 path=0.00,0.00",
      "OK plate 4 of 4",
    ]
  })
}

test "cracks are listed by their unrounded distances" {
  chipped = Record {
    id: "A1",
    ra: 10.0,
    dec: 20.0,
    width_mm: 100.0,
    height_mm: 100.0,
    cracks: [[(50.0, 60.000_000_4)], [(39.999_999_9, 50.0)]],
  }

  with_call([chipped], () => {
    set_up(["TARGET 10 20 0 0 9", "SEARCH"])
    expect ask("BROWSE").filter(line => line.starts_with("crack "))
      == ["crack distance=10.00 path=40.00,50.00", "crack distance=10.00 path=50.00,60.00"]
  })
}

test "browsing stays among the plates that were found" {
  with_call(yearly_plates(3) + [Record { id: "elsewhere", date: "1901-01-01", ra: 20.0 }], () => {
    set_up(["TARGET 180 0 0 0 12", "SEARCH"])
    expect gist("NEXT") == "ERR not_browsing"
    expect gist("BROWSE P1901") == "P1901; OK plate 2 of 3"
    expect gist("BROWSE elsewhere") == "ERR not_found"
    expect gist("BROWSE p1901") == "ERR unknown_plate"
    expect gist("NEXT") == "P1902; OK plate 3 of 3"
    expect gist("NEXT") == "ERR no_more"
    expect gist("PREV") == "P1901; OK plate 2 of 3"
    expect gist("PREV") == "P1900; OK plate 1 of 3"
    expect gist("PREV") == "ERR no_more"

    expect gist("TARGET 90 0 0 0 12") == "OK target set"
    expect gist("NEXT") == "ERR no_search"
    expect gist("SEARCH") == "OK found 0 plates"
    expect gist("NEXT") == "ERR not_browsing"
    expect gist("BROWSE") == "ERR no_more"
  })
}
