// QUOTA, ADD, DROP and ORDER.
import server/scenarios
import ./caller { ask, gist, set_up }
import ./records { Record, yearly_plates }
import ./server { with_barnards_star, with_call }

with scenarios

test "an order refuses a repeat, and a plate over its quota" {
  with_call(yearly_plates(3) + [Record { id: "elsewhere", date: "1901-01-01", ra: 20.0 }], () => {
    set_up(["TARGET 180 0 0 0 12", "SEARCH"])
    expect ask("QUOTA 2") == ["OK order has 0 of 2 plates"]
    expect gist("ADD") == "ERR not_browsing"
    expect gist("ADD elsewhere") == "ERR not_found"
    expect ask("ADD P1902") == ["OK order has 1 of 2 plates"]
    expect gist("ADD P1902") == "ERR already_ordered"
    expect gist("BROWSE") == "P1900; OK plate 1 of 3"
    expect ask("ADD") == ["OK order has 2 of 2 plates"]
    expect gist("ADD P1901") == "ERR order_full"
    expect gist("QUOTA 1") == "ERR over_quota"
    expect ask("ORDER") == [
      "target ra=180.000000 dec=0.000000 pmra=0 pmdec=0 mag=12 epoch=2000",
      "plate P1900 1900-06-01 x=100.00 y=50.00 limit=15 scale=60",
      "plate P1902 1902-06-01 x=100.00 y=50.00 limit=15 scale=60",
      "OK order has 2 of 2 plates",
    ]

    expect ask("DROP") == ["OK order has 1 of 2 plates"]
    expect ask("QUOTA 1") == ["OK order has 1 of 1 plate"]
    expect gist("ORDER") == "P1902; OK order has 1 of 1 plate"
  })
}

test "a refused ADD doesn't undo a drop, and each refusal has its own words" {
  with_barnards_star(() => {
    set_up(["QUOTA 1", "DROP B-0412", "ADD S-2208"])
    expect ask("ADD B-0412")
      == ["ERR order_full the order has reached its quota, so DROP a plate or raise the QUOTA"]
    set_up(["QUOTA 2"])
    expect gist("FILL") == "B-1187 S-2208; OK order has 2 of 2 plates"
    for (line, error) in [
      ("QUOTA 1", "over_quota the order has more plates than that, so DROP some first"),
      ("ADD S-2208", "already_ordered that plate is in the order"),
      ("ADD Z-1", "unknown_plate the catalog has no plate with that id"),
      ("ADD B-0655", "not_found that plate missed the target, or wasn't sensitive enough"),
      ("NEXT", "not_browsing no plate is being shown, so send BROWSE"),
    ] {
      expect ask(line) == ["ERR {error}"]
    }

    set_up(["FILTER scale 10", "BROWSE"])
    expect ask("PREV") == ["ERR no_more there are no more plates that way"]
    expect ask("BROWSE S-2208")
      == ["ERR filtered that plate was found, but doesn't pass the filter"]
  })
}

test "an order outlasts a second search, but not a new target" {
  with_call(yearly_plates(3), () => {
    set_up(["TARGET 180 0 0 0 12", "SEARCH", "QUOTA 2", "ADD P1901", "SEARCH"])
    expect gist("ORDER") == "P1901; OK order has 1 of 2 plates"

    expect gist("TARGET 180 0 0 0 13") == "OK target set"
    expect gist("ORDER") == "ERR no_search"
    expect gist("ADD P1901") == "ERR no_search"
    expect gist("SEARCH") == "OK found 3 plates, 1900-06-01 to 1902-06-01"
    expect ask("ORDER") == [
      "target ra=180.000000 dec=0.000000 pmra=0 pmdec=0 mag=13 epoch=2000",
      "OK order has 0 of 10 plates",
    ]
  })
}

test "a line that isn't understood changes nothing" {
  with_call(yearly_plates(3), () => {
    set_up(["TARGET 180 0 0 0 12", "SEARCH", "QUOTA 5", "ADD P1901", "DROP P1902", "BROWSE"])
    order = ask("ORDER")
    for (line, error) in [
      ("", "unknown_command send HELP for the commands"),
      ("TAGRET 10 0 0 0 12", "unknown_command send HELP for the commands"),
      ("TARGET 10 0 0 0", "usage TARGET ra dec pmra pmdec mag [epoch]"),
      ("DROP P1901 P1900", "usage DROP [plate]"),
      ("QUIT now", "usage QUIT"),
      ("QUOTA 0", "bad_value count is a whole number from 1 to 1000, and 10 until it is set"),
    ] {
      expect ask(line) == ["ERR {error}"]
      expect ask("ORDER") == order
    }

    expect gist("NEXT") == "P1901; OK plate 2 of 3"
    expect gist("FILL") == "P1900 P1901; OK order has 2 of 5 plates"
  })
}
