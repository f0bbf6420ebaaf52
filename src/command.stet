// What callers may send: one command on each line.
import time
import ./filter { Change, Clearance, Dates, Depth }
import ./order { Quota }
import ./plate { Scale }
import ./sky { Declination, Drift, Epoch, Magnitude, PlateDate, RightAscension, Target }

pub type Command =
  | target(Target)
  | search
  | magnitude(Magnitude)
  | show_filter
  | filter(Change)
  | list(page: Int)
  | browse(id: Text?)
  | next
  | previous
  | quota(Quota)
  | add(id: Text?)
  | drop(id: Text?)
  | fill
  | unfill
  | order
  | help
  | quit

pub type ParseError = unknown_command | usage(Text) | bad_value(Argument)

table Verb | arguments: Str                  | purpose: Str {
  target   | "ra dec pmra pmdec mag [epoch]" | "set the star, and clear the earlier results"
  search   | ""                              | "find the plates that show the star"
  mag      | "mag"                           | "correct the star's magnitude and search again, keeping your work. Ordered plates that are no longer found leave the order, but you must first DROP any that you added"
  filter   | "[kind value | kind off | off]" | "set or remove a condition for LIST, BROWSE and FILL, or show them all"
  list     | "[page]"                        | "list the found plates that pass the filter, oldest first"
  browse   | "[plate]"                       | "show the star's distance from a plate's edges and cracks"
  next     | ""                              | "browse the next plate"
  prev     | ""                              | "browse the plate before"
  quota    | "count"                         | "set how many plates the order may have"
  add      | "[plate]"                       | "put a plate in the order"
  drop     | "[plate]"                       | "take a plate out of the order, and keep it out"
  fill     | ""                              | "fill the order with passing plates that are spread across the years"
  unfill   | ""                              | "take out the plates that FILL chose, unless you have since added them"
  order    | ""                              | "print the order, with where to look on each plate"
  help     | ""                              | "list the commands"
  quit     | ""                              | "end the call"
}

pub table Argument | meaning: Str {
  ra               | "right ascension, from 0 to 360 degrees, or in hours as 17:57:48.5"
  dec              | "declination, from -90 to 90 degrees, which may be written as +04:41:36"
  pmra             | "drift to the east, with cos(dec) in it, from -100000 to 100000 mas a year"
  pmdec            | "drift to the north, from -100000 to 100000 mas a year"
  mag              | "the expected magnitude, from -30 to 30"
  epoch            | "the year of the position, from 1800 to 2200, and 2000 if left out"
  kind             | "dates, depth, scale or clear. A plate passes if it meets every kind that is set"
  dates            | "FROM and TO, in that order, each a date as 1934-12-13 or a year, from 1800 to 2200"
  depth            | "the least that a plate's limit may exceed the star's magnitude, from 0 to 60"
  scale            | "the most arcseconds per millimeter, from 0.01 to 100000"
  clear            | "the least millimeters from the star to any edge or crack, from 0 to 10000"
  plate            | "the id of a plate that was found. ADD and DROP default to the one being browsed"
  count            | "a whole number from 1 to 1000, and 10 until it is set"
  page             | "a whole number, counting from 1"
}

fn Verb.usage(self) -> Text { "{@name.upper_ascii()} {@arguments}".trim() }

pub fn Argument.explanation(self) -> Text { "{@name} is {@meaning}" }

pub fn help_lines() -> List<Text> {
  commands = Verb.all.map(verb => "{verb.usage()}: {verb.purpose}")
  commands + Argument.all.map(argument => argument.explanation())
}

pub fn parse(line: [u8]) -> Command fails ParseError {
  text = line.utf8() else fail ParseError.unknown_command
  words = text.words().list()
  first = words.first() else fail ParseError.unknown_command
  verb = Verb.from_name(first.lower_ascii()) else fail ParseError.unknown_command
  match (verb, words[1..]) {
    (:target, [_, _, _, _, _] | [_, _, _, _, _, _]) => :target(parse_target(words[1..]))
    (:search, []) => :search
    (:mag, [word]) => :magnitude(parse_magnitude(word))
    (:filter, []) => :show_filter
    (:filter, _) => :filter(parse_change(words[1..].map(word => word.lower_ascii())))
    (:list, []) => :list(1)
    (:list, [page]) => :list(page.to_int() else fail ParseError.bad_value(:page))
    (:browse, []) => :browse(none)
    (:browse, [id]) => :browse(id)
    (:next, []) => :next
    (:prev, []) => :previous
    (:quota, [count]) => :quota(parse_quota(count) else fail ParseError.bad_value(:count))
    (:add, []) => :add(none)
    (:add, [id]) => :add(id)
    (:drop, []) => :drop(none)
    (:drop, [id]) => :drop(id)
    (:fill, []) => :fill
    (:unfill, []) => :unfill
    (:order, []) => :order
    (:help, []) => :help
    (:quit, []) => :quit
    else => fail ParseError.usage(verb.usage())
  }
}

fn parse_quota(word: Str) -> Quota? { Quota.of(try word.to_int()) }

fn parse_change(words: [Text]) -> Change fails ParseError {
  match words {
    ["off"] => :off
    ["dates", "off"] => :dates(none)
    ["depth", "off"] => :depth(none)
    ["scale", "off"] => :scale(none)
    ["clear", "off"] => :clear(none)
    ["dates", from, to] => :dates(parse_dates(from, to) else fail ParseError.bad_value(:dates))
    ["depth", word] => :depth(value(:depth, word.to_float(), number => Depth.of(number)))
    ["scale", word] => :scale(value(:scale, word.to_float(), number => Scale.of(number)))
    ["clear", word] => :clear(value(:clear, word.to_float(), number => Clearance.of(number)))
    else => fail ParseError.usage(Verb.filter.usage())
  }
}

fn parse_dates(from: Str, to: Str) -> Dates? {
  first = try parse_date(from, default_day: "01-01")
  last = try parse_date(to, default_day: "12-31")
  if first <= last { Dates { first, last } } else { none }
}

// Reads a date, or a year by itself.
fn parse_date(word: Str, default_day: Str) -> PlateDate? {
  PlateDate.of(try (time.Date.parse(word) else time.Date.parse("{word}-{default_day}")))
}

fn parse_target(words: [Str]) -> Target fails ParseError {
  require words.size >= 5

  Target {
    ra: value(
      :ra,
      parse_angle(words[0], degrees_per_unit: 15.0),
      number => RightAscension.of(number),
    ),
    dec: value(
      :dec,
      parse_angle(words[1], degrees_per_unit: 1.0),
      number => Declination.of(number),
    ),
    east_drift: value(:pmra, words[2].to_float(), number => Drift.of(number)),
    north_drift: value(:pmdec, words[3].to_float(), number => Drift.of(number)),
    magnitude: parse_magnitude(words[4]),
    epoch: value(:epoch, (words.get(5) else "2000").to_float(), number => Epoch.of(number)),
  }
}

fn parse_magnitude(word: Str) -> Magnitude fails ParseError {
  value(:mag, word.to_float(), number => Magnitude.of(number))
}

fn value(argument: Argument, number: F64?, in_range: fn(F64) -> F64?) -> F64 fails ParseError {
  in_range(number else fail ParseError.bad_value(argument)) else fail ParseError.bad_value(argument)
}

// Reads decimal degrees, or units:minutes:seconds.
fn parse_angle(word: Str, degrees_per_unit: F64) -> F64? {
  if not word.has(':') { return word.to_float() }

  // The sign is for the whole angle, since -00:30:00 would lose it if it were read with the units.
  unsigned = word.strip_prefix("-") else word.trim_prefix("+")
  [units, minutes, seconds] = unsigned.split(':').list() else return none
  whole_minutes = try minutes.to_u64()
  exact_seconds = try seconds.to_float()
  if whole_minutes >= 60 or not seconds[0].is_digit() or exact_seconds >= 60.0 { return none }

  angle = F64(try units.to_u64()) + F64(whole_minutes) / 60.0 + exact_seconds / 3600.0
  if word.starts_with("-") { -angle * degrees_per_unit } else { angle * degrees_per_unit }
}
