// MAG, and what it does to the results, the filter and the order.
import server/scenarios
import ./caller { ask, call, gist, no_search, set_up }
import ./records { Record }
import ./server { barnards_star, found_11, with_barnards_star, with_call }

with scenarios

const found_0 = "OK found 0 plates"
const found_8 = "OK found 8 plates, 1916-05-27 to 1987-07-19"
const found_12 = "OK found 12 plates, 1894-08-24 to 1987-07-19"
const too_faint = "ERR too_faint first DROP the added plates whose limit is below that magnitude"

// The line that names Barnard's Star at this magnitude.
fn target_at(magnitude: Str) -> Text {
  "target ra=269.452083 dec=4.693333 pmra=-802 pmdec=10362 mag={magnitude} epoch=2000"
}

test "MAG needs one good number, and a search" {
  with_barnards_star(() => {
    for line in ["MAG", "MAG 9 2000"] { expect gist(line) == "ERR usage" }
    for word in ["30.1", "nan", "bright"] { expect gist("MAG {word}") == "ERR bad_value" }
    expect ask("ORDER")[0] == target_at("9.5")

    call("b")
    expect gist("MAG 9", caller: "b") == "ERR no_target"
    set_up(["TARGET {barnards_star} 9.5"], caller: "b")
    expect ask("MAG 9", caller: "b") == [no_search]
  })
}

test "a brighter magnitude finds more plates, and browsing keeps its plate" {
  with_barnards_star(() => {
    expect gist("BROWSE R-0201") == "R-0201; OK plate 4 of 11"
    for line in ["MAG 9", "mag 9"] { expect ask(line) == [target_at("9"), found_12] }
    shown = ask("PREV")
    expect shown.first() == "plate P-0067 1911-05-30 x=74.57 y=93.61 limit=9 scale=600"
    expect shown.last() == "OK plate 4 of 12"
    expect ask("SEARCH") == [found_12]
  })
}

test "a fainter magnitude finds fewer plates, until it's put back" {
  with_barnards_star(() => {
    expect ask("MAG 15") == [target_at("15"), found_8]
    expect gist("BROWSE B-1187") == "ERR not_found"
    expect ask("MAG 15.001") == [target_at("15.001"), "OK found 6 plates, 1916-07-09 to 1987-07-19"]
    expect ask("MAG 22") == [target_at("22"), found_0]
    expect ask("MAG 9.5") == [target_at("9.5"), found_11]
  })
}

test "MAG keeps the star's epoch, and takes -0 for the 0 that's already set" {
  with_call([Record { id: "A1" }], () => {
    set_up(["TARGET 180 0 1 2 12 2016.5", "SEARCH"])
    for line in ["MAG 0", "MAG -0"] {
      expect ask(line) == [
        "target ra=180.000000 dec=0.000000 pmra=1 pmdec=2 mag=0 epoch=2016.5",
        "OK found 1 plate, 1900-01-01 to 1900-01-01",
      ]
    }
  })
}

test "a filter's depth is measured from the new magnitude" {
  with_barnards_star(() => {
    expect gist("FILTER depth 6") == "OK passing 6 of 11"
    expect gist("BROWSE A-2291") == "A-2291; OK plate 2 of 6"
    expect ask("MAG 11") == [target_at("11"), found_11]
    expect ask("FILTER") == ["filter depth=6", "OK passing 4 of 11"]
    expect gist("NEXT") == "A-3054; OK plate 2 of 4"
    expect ask("MAG 12") == [target_at("12"), found_11]
    expect gist("FILTER") == "OK passing 2 of 11"
    expect gist("NEXT") == "ERR not_browsing"
  })
}

test "MAG keeps the quota, the order, what was added and what was dropped" {
  with_barnards_star(() => {
    set_up(["QUOTA 3", "ADD A-2291", "DROP S-2208"])
    expect gist("FILL") == "B-0412 A-2291 S-0533; OK order has 3 of 3 plates"
    expect ask("MAG 9") == [target_at("9"), found_12]
    expect ask("ORDER")[0] == target_at("9")
    expect gist("ORDER") == "B-0412 A-2291 S-0533; OK order has 3 of 3 plates"
    expect ask("UNFILL") == ["OK order has 1 of 3 plates"]
    expect gist("FILL") == "B-0412 A-2291 S-0533; OK order has 3 of 3 plates"
  })
}

test "a drop outlasts a magnitude that doesn't find its plate" {
  with_barnards_star(() => {
    set_up(["QUOTA 1", "DROP B-0412"])
    expect ask("MAG 22") == [target_at("22"), found_0]
    expect ask("MAG 9.5") == [target_at("9.5"), found_11]
    expect gist("FILL") == "B-1187; OK order has 1 of 1 plate"
  })
}

test "MAG chooses no plates, but a later fill may take those that it found" {
  older = "B-0412 B-1180 B-1187"
  newer = "R-0201 R-0208 R-0310 A-2291 A-3054 R-1422 S-0533 S-2208"
  with_barnards_star(() => {
    set_up(["QUOTA 20"])
    expect gist("FILL") == "{older} {newer}; OK order has 11 of 20 plates"
    expect ask("MAG 9") == [target_at("9"), found_12]
    expect gist("ORDER") == "{older} {newer}; OK order has 11 of 20 plates"
    expect gist("FILL") == "{older} P-0067 {newer}; OK order has 12 of 20 plates"
  })
}

test "a plate that a fill chose leaves the order once it's no longer found" {
  with_barnards_star(() => {
    set_up(["QUOTA 4"])
    expect gist("FILL") == "B-0412 R-0310 R-1422 S-2208; OK order has 4 of 4 plates"
    expect ask("MAG 15") == [target_at("15"), "removed B-0412", found_8]
    expect ask("MAG 15") == [target_at("15"), found_8]
    expect gist("ORDER") == "R-0310 R-1422 S-2208; OK order has 3 of 4 plates"

    // It doesn't come back by itself, but it wasn't dropped.
    expect ask("MAG 9.5") == [target_at("9.5"), found_11]
    expect gist("ORDER") == "R-0310 R-1422 S-2208; OK order has 3 of 4 plates"
    expect gist("FILL") == "B-0412 R-0310 R-1422 S-2208; OK order has 4 of 4 plates"
  })
}

test "a mistyped MAG names each plate that it takes out of the order" {
  with_barnards_star(() => {
    set_up(["QUOTA 4", "FILTER scale 10", "FILL", "FILTER off"])
    expect ask("MAG 19") == [
      "target ra=269.452083 dec=4.693333 pmra=-802 pmdec=10362 mag=19 epoch=2000",
      "removed R-0201",
      "removed R-0208",
      "removed R-0310",
      "removed R-1422",
      "OK found 2 plates, 1963-08-14 to 1987-07-19",
    ]
    expect ask("MAG 9.5") == [target_at("9.5"), found_11]
    expect gist("ORDER") == "OK order has 0 of 4 plates"
  })
}

test "MAG is refused while it would lose a plate that was added" {
  with_barnards_star(() => {
    set_up(["QUOTA 3", "ADD R-0201", "FILL", "BROWSE B-1180"])
    order = ask("ORDER")
    expect ask("MAG 15.001") == ["{too_faint}: R-0201"]
    expect ask("ORDER") == order
    expect gist("NEXT") == "B-1187; OK plate 3 of 11"

    expect ask("MAG 15") == [target_at("15"), "removed B-0412", found_8]
    expect ask("DROP R-0201") == ["OK order has 1 of 3 plates"]
    expect ask("MAG 22") == [target_at("22"), "removed S-2208", found_0]
    expect gist("ORDER") == "OK order has 0 of 3 plates"
  })
}

test "a refused MAG names the added plates that are in the way, and no others" {
  with_barnards_star(() => {
    set_up(["ADD B-1187", "ADD B-0412", "ADD R-0201", "QUOTA 20", "FILL"])
    expect ask("MAG 15") == ["{too_faint}: B-0412 B-1187"]
    expect ask("MAG 13.8") == ["{too_faint}: B-0412"]
    expect ask("ORDER")[0] == target_at("9.5")
    expect ask("ORDER").last() == "OK order has 11 of 20 plates"

    set_up(["DROP B-0412", "DROP B-1187"])
    expect ask("MAG 15") == [target_at("15"), "removed B-1180", found_8]
    expect ask("ORDER").last() == "OK order has 8 of 20 plates"
  })
}
