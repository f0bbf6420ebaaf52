// The words of each reply. A reply is any number of lines of data, and then one line that begins
// with OK or ERR.
import ./capacity
import ./catalog { Catalog, PlateNumber }
import ./command { ParseError }
import ./filter { Filter }
import ./order { Order }
import ./plate { Margins, MeasuredCrack, Sighting }
import ./refusal { Refusal }
import ./results { Results }
import ./rules
import ./sky { Target }

pub spec fn is_error(reply: [u8]) -> Bool {
  opaque
  reply.starts_with("ERR")
}

fn ok(summary: Str, lines: [Text] = []) -> Text {
  claim if lines.first() is some(first) {
    is_error(result) == is_error(first)
  } else {
    not is_error(result)
  }

  "{lines.map(line => "{line}\n").join("")}OK {summary}\n"
}

// Programs can rely on the code. The explanation is for people.
pub fn error(code: Str, explanation: Str) -> Text { "ERR {code} {explanation}\n" }

fn plate_count(count: Int) -> Text {
  if count == 1 { "1 plate" } else { "{count} plates" }
}

pub fn greeting(catalog: Catalog) -> Text {
  ok("Old Sky Plate Finder, {plate_count(catalog.plates.size)}. Send HELP for the commands")
}

pub fn help() -> Text {
  claim not is_error(result)

  ok("end of help", command.help_lines().map(line => "help {line}"))
}

pub fn goodbye() -> Text {
  claim not is_error(result)

  ok("goodbye")
}

pub fn not_understood(problem: ParseError) -> Text {
  match problem {
    :unknown_command => error("unknown_command", "send HELP for the commands")
    :usage(usage) => error("usage", usage)
    :bad_value(argument) => error("bad_value", argument.explanation())
  }
}

pub fn refused(refusal: Refusal, catalog: Catalog) -> Text {
  claim is_error(result)

  error(refusal.code, refusal.explanation(catalog))
}

pub fn target_set(target: Target) -> Text {
  claim not is_error(result)

  ok("target set", [target_line(target)])
}

pub fn searched(results: Results) -> Text {
  claim not is_error(result)

  ok(search_summary(results))
}

pub fn magnitude_set(results: Results, removed: [PlateNumber]) -> Text {
  claim not is_error(result)

  lines = removed.map(number => "removed {results.catalog.plates[number].id}")
  ok(search_summary(results), [target_line(results.target)] + lines)
}

fn search_summary(results: Results) -> Text {
  summary = "found {plate_count(results.found.count())}"
  first = results.catalog.plates[results.found.first_from(0) else return summary]
  last = results.catalog.plates[results.found.last() else panic("there's a first")]
  "{summary}, {first.date} to {last.date}"
}

pub fn filtered(results: Results) -> Text {
  claim not is_error(result)

  ok("passing {results.passing.size} of {results.found.count()}", [filter_line(results.filter)])
}

pub fn page(results: Results, page: Int) -> Text fails Refusal {
  claim match rules.refusal(results, :list(page)) {
    some(reason) => fails reason
    none => succeeds
  }

  claim if succeeds { not is_error(result) }

  lines = results.page(page).map(number => plate_line(results.sighting(number)))
  ok("page {page} of {results.page_count()}", lines)
}

pub fn browsed(results: Results) -> Text fails Refusal {
  claim fails == (results.browsed_index is none)
  claim if succeeds { not is_error(result) }

  index = results.browsed_index else fail Refusal.not_browsing
  sighting = results.sighting(results.passing[index])
  star = sky.position_of(results.target.direction_on(sighting.plate.date))
  Margins { left, right, bottom, top } = sighting.margins()
  var text = "{plate_line(sighting)}\nstar {coordinates(star.ra, star.dec)}\n"
  text.add("edges left={mm(left)} right={mm(right)} bottom={mm(bottom)} top={mm(top)}\n")
  last_line = ok("plate {index + 1} of {results.passing.size}")

  // The cracks may take megabytes, so they're written in place, and the text is never copied.
  cracks = sighting.cracks_nearest_first()
  text.reserve(capacity.crack_text_bound(sighting.plate) + last_line.size)
  for measured in cracks { add_crack_line(edit text, measured) }

  text.add(last_line)
  text
}

pub fn order_changed(order: Order) -> Text {
  claim not is_error(result)

  ok(order_summary(order))
}

// It names the target, so that it can be passed to the archivist as it is.
pub fn whole_order(results: Results) -> Text {
  claim not is_error(result)

  plates = results.order.oldest_first().map(number => plate_line(results.sighting(number)))
  ok(order_summary(results.order), [target_line(results.target)] + plates)
}

fn order_summary(order: Order) -> Text {
  "order has {order.plates.size} of {plate_count(order.quota)}"
}

fn target_line(target: Target) -> Text {
  drift = "pmra={target.east_drift} pmdec={target.north_drift}"
  "target {coordinates(target.ra, target.dec)} {drift} mag={target.magnitude} epoch={target.epoch}"
}

fn filter_line(filter: Filter) -> Text {
  if filter == Filter {} { return "filter none" }

  var line = "filter"
  if filter.dates is some(dates) { line.add(" dates={dates.first}..{dates.last}") }
  if filter.depth is some(depth) { line.add(" depth={depth}") }
  if filter.scale is some(scale) { line.add(" scale={scale}") }
  if filter.clear is some(clear) { line.add(" clear={clear}") }
  line
}

fn plate_line(sighting: Sighting) -> Text {
  claim not is_error(result)

  Sighting { plate: glass, spot } = sighting
  var line = "plate {glass.id} {glass.date} x={mm(spot.x)} y={mm(spot.y)}"
  line.add(" limit={glass.limiting_magnitude} scale={glass.arcsec_per_mm}")
  if sighting.is_near_edge() { line.add(" near_edge") }
  if sighting.is_near_crack() { line.add(" near_crack") }
  line
}

// `capacity.crack_text_bound` has to allow for all that this writes.
fn add_crack_line(edit text: Text, measured: MeasuredCrack) {
  text.add("crack distance={mm(measured.distance_mm)} path=")
  for at, point in measured.crack {
    if at > 0 { text.push(';') }
    text.add("{mm(point.x)},{mm(point.y)}")
  }

  text.push('\n')
}

fn mm(length: F64) -> Text { length.to_fixed(2) }

fn coordinates(ra: F64, dec: F64) -> Text { "ra={degrees(ra)} dec={degrees(dec)}" }

fn degrees(angle: F64) -> Text {
  rounded = angle.to_fixed(6)
  if rounded is "360.000000" | "-0.000000" { "0.000000" } else { rounded }
}

expect coordinates(359.999_999_9, -0.000_000_1) == "ra=0.000000 dec=0.000000"
