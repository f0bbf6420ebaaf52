import ./helpers { date }

expect parse(" Help ") == :help
expect parse("list") == :list(1)
expect parse("quit now") fails :usage("QUIT")
expect parse("list 1 2") fails :usage("LIST [page]")
expect parse("list two") fails :bad_value(:page)
expect parse("quota 1000") == :quota(1000)
expect parse("quota {each(0, 1001, -1)}") fails :bad_value(:count)
expect parse("") fails :unknown_command
expect parse([u8(0xff)]) fails :unknown_command

test "a target's numbers go to the right fields" {
  expected = Target { ra: 1.5, dec: -2.0, east_drift: 3.0, north_drift: -40.0, magnitude: 5.0 }
  expect parse("TARGET 1.5 -2 +3 -4e1 5") == :target(expected)
  expect parse("target 1.5 -2 3 -40 5 2016.5") == :target(Target { ..expected, epoch: 2016.5 })
  expect parse("TARGET 1 2 3 4") fails :usage(_)
  expect parse("TARGET 1 2 3 4 5 2000 7") fails :usage(_)
}

test "each of a target's numbers has a range" {
  expect parse("TARGET 0 -90 -100000 -100000 -30 1800") succeeds
  expect parse("TARGET 360 90 100000 100000 30 2200") succeeds

  (at, argument, outside) = each(
    (0, Argument.ra, ["-0.001", "360.001"]),
    (1, Argument.dec, ["-90.001", "90.001"]),
    (2, Argument.pmra, ["-100001", "100001"]),
    (3, Argument.pmdec, ["-100001", "100001"]),
    (4, Argument.mag, ["-30.1", "30.1"]),
    (5, Argument.epoch, ["1799", "2201"]),
  )
  var words = ["0", "0", "0", "0", "0", "2000"]
  words[at] = each(outside[0], outside[1], "nan", "inf", "1e999", "north")
  expect parse("TARGET {words.join(" ")}") fails :bad_value(argument)
}

test "MAG takes one magnitude, in the same range as a target's" {
  expect parse("MAG -30") == :magnitude(-30.0)
  expect parse("mag +3e1") == :magnitude(30.0)
  expect parse(each("MAG", "MAG 9 2000")) fails :usage("MAG mag")
  expect parse("MAG {each("-30.1", "30.1", "nan", "inf", "1e999")}") fails :bad_value(:mag)
}

test "a position may be in hours, minutes and seconds" {
  expect parse("TARGET 18:30:00 +04:07:30.0 0 0 9") == parse("TARGET 277.5 4.125 0 0 9")
  expect parse("TARGET 24:00:00 -00:30:00 0 0 9") == parse("TARGET 360 -0.5 0 0 9")
  expect parse("TARGET {each("24:00:01", "-01:00:00")} 0 0 0 9") fails :bad_value(:ra)

  bad = each(
    "90:00:01",
    "1:60:00",
    "1:00:60",
    "1:00:-5",
    "1:-5:00",
    "-+1:00:00",
    "1:30",
    "1:2:3:4",
    "1:2:",
    "::",
    "1:2:nan",
  )
  expect parse("TARGET 0 {bad} 0 0 9") fails :bad_value(:dec)
}

test "a filter's words may be in either case, and there have to be just enough" {
  expect parse("filter") == :show_filter
  expect parse("Filter OFF") == :filter(:off)
  expect parse("FILTER DATES Off") == :filter(:dates(none))
  expect parse("FILTER Depth off") == :filter(:depth(none))
  expect parse("FILTER SCALE off") == :filter(:scale(none))
  expect parse("FILTER cleaR off") == :filter(:clear(none))

  bad = each("color off", "off 3", "dates", "dates 1930 1940 1950", "scale 1 2", "clear off off")
  expect parse("FILTER {bad}") fails :usage("FILTER [kind value | kind off | off]")
}

test "each of a filter's numbers has a range" {
  expect parse("FILTER depth 0") == :filter(:depth(0.0))
  expect parse("FILTER depth 60") == :filter(:depth(60.0))
  expect parse("FILTER scale 0.01") == :filter(:scale(0.01))
  expect parse("FILTER scale 1E5") == :filter(:scale(100_000.0))
  expect parse("FILTER clear 0") == :filter(:clear(0.0))
  expect parse("FILTER clear 10000") == :filter(:clear(10_000.0))

  (kind, outside) = each(
    (Argument.depth, ["-0.001", "60.001"]),
    (Argument.scale, ["0.009", "100000.1"]),
    (Argument.clear, ["-0.001", "10000.1"]),
  )
  bad = each(outside[0], outside[1], "nan", "inf", "1e999", "none")
  expect parse("FILTER {kind.name} {bad}") fails :bad_value(kind)
}

test "a filter's dates may be years, which it takes whole" {
  (words, first, last) = each(
    ("1800 2200", "1800-01-01", "2200-12-31"),
    ("1930 1930", "1930-01-01", "1930-12-31"),
    ("1930-12-31 1930", "1930-12-31", "1930-12-31"),
    ("1904 1904-02-29", "1904-01-01", "1904-02-29"),
  )
  expected = Dates { first: date(first), last: date(last) }
  expect parse("FILTER dates {words}") == :filter(:dates(expected))

  bad = each(
    "1799-12-31 1900",
    "1900 2201",
    "1930-01-02 1930-01-01",
    "1930-06 1931",
    "1930-6-1 1931",
    "1930.5 1931",
    "+1930 1931",
    "off 1930",
  )
  expect parse("FILTER dates {bad}") fails :bad_value(:dates)
}
