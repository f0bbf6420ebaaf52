expect parse(" Help ") == :help
expect parse("list") == :list(1)
expect parse("quit now") fails :usage("QUIT")
expect parse("list 1 2") fails :usage("LIST [page]")
expect parse("list two") fails :bad_value(:page)
expect parse("quota 1000") == :quota(1000)
expect parse("quota {each(0, 1001, -1)}") fails :bad_value(:count)
expect parse("") fails :unknown_command
expect parse([u8(0xff)]) fails :unknown_command

test "a target's numbers go to the right fields" {
  expected = Target { ra: 1.5, dec: -2.0, east_drift: 3.0, north_drift: -40.0, magnitude: 5.0 }
  expect parse("TARGET 1.5 -2 +3 -4e1 5") == :target(expected)
  expect parse("target 1.5 -2 3 -40 5 2016.5") == :target(Target { ..expected, epoch: 2016.5 })
  expect parse("TARGET 1 2 3 4") fails :usage(_)
  expect parse("TARGET 1 2 3 4 5 2000 7") fails :usage(_)
}

test "each of a target's numbers has a range" {
  expect parse("TARGET 0 -90 -100000 -100000 -30 1800") succeeds
  expect parse("TARGET 360 90 100000 100000 30 2200") succeeds

  (at, argument, outside) = each(
    (0, Argument.ra, ["-0.001", "360.001"]),
    (1, Argument.dec, ["-90.001", "90.001"]),
    (2, Argument.pmra, ["-100001", "100001"]),
    (3, Argument.pmdec, ["-100001", "100001"]),
    (4, Argument.mag, ["-30.1", "30.1"]),
    (5, Argument.epoch, ["1799", "2201"]),
  )
  var words = ["0", "0", "0", "0", "0", "2000"]
  words[at] = each(outside[0], outside[1], "nan", "inf", "1e999", "north")
  expect parse("TARGET {words.join(" ")}") fails :bad_value(argument)
}

test "a position may be in hours, minutes and seconds" {
  expect parse("TARGET 18:30:00 +04:07:30.0 0 0 9") == parse("TARGET 277.5 4.125 0 0 9")
  expect parse("TARGET 24:00:00 -00:30:00 0 0 9") == parse("TARGET 360 -0.5 0 0 9")
  expect parse("TARGET {each("24:00:01", "-01:00:00")} 0 0 0 9") fails :bad_value(:ra)

  bad = each(
    "90:00:01",
    "1:60:00",
    "1:00:60",
    "1:00:-5",
    "1:-5:00",
    "-+1:00:00",
    "1:30",
    "1:2:3:4",
    "1:2:",
    "::",
    "1:2:nan",
  )
  expect parse("TARGET 0 {bad} 0 0 9") fails :bad_value(:dec)
}
