import vectors { vec2 }
import ./command { Command }
import ./helpers { plate_at, star }
import ./plate { Crack, Length }
import ./session { Session }
import ./sky { Target }
import ./talk

type PointCount = Int where 0 <= it <= 30_000
type CrackSize = Int where 1 <= it <= 30_000

test "the memory that's allowed for a call holds any reply twice over" (
  points: PointCount,
  crack_size: CrackSize,
  side_mm: Length,
  is_first: Bool,
) {
  // The far corner prints the longest numbers.
  corner = List.filled(crack_size, vec2(side_mm, side_mm))
  cracked = Plate {
    ..plate_at(180.0, 0.0, if is_first { "1800-01-01" } else { "2000-01-01" }, "cracked"),
    width_mm: side_mm,
    height_mm: side_mm,
    cracks: List.filled(points.ceil_div(crack_size), corner),
  }

  plates = Frozen.of(Catalog.new([plate_at(180.0, 0.0), cracked]))
  allowed = talk.options(for_catalog(plates)).memory_per_connection
  var caller = Session.new(plates)
  for request in [
    Command.target(star(180.0, 0.0)),
    :search,
    :list(1),
    :browse(none),
    :next,
    :fill,
  ] {
    expect 2 * caller.answer(request).size <= allowed
  }
}

test "plates with up to 100 crack points cost no places" {
  whole = plate_at(180.0, 0.0)
  crack_size = each(1, 2, 100)
  crack: Crack = List.filled(crack_size, vec2(200.0, 100.0))
  cracks: List<Crack> = List.filled(100 / crack_size, crack)
  cracked = Catalog.new([Plate { ..whole, cracks }, Plate { ..whole, id: "A2", cracks }])
  expect for_catalog(cracked) == for_catalog(Catalog.new([whole, Plate { ..whole, id: "A2" }]))
}

test "the bound on a plate's crack text is just what the largest plate can print" {
  whole = Plate { ..plate_at(180.0, 0.0), width_mm: max_side_mm, height_mm: max_side_mm }

  // The star is near the bottom left, and the cracks are at the top right.
  target = star(235.0, -39.0)
  corner = vec2(max_side_mm, max_side_mm)
  cracked = Plate { ..whole, cracks: [[corner], [corner, corner, corner]] }
  expect browsed(cracked, target).size - browsed(whole, target).size == crack_text_bound(cracked)
}

fn browsed(glass: Plate, target: Target) -> Text {
  var caller = Session.new(Frozen.of(Catalog.new([glass])))
  expect caller.answer(:target(target)).ends_with("OK target set\n")
  expect caller.answer(:search).starts_with("OK found 1 plate")
  caller.answer(:browse(none))
}
