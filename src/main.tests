// The memory that main allows for a call. The dialogues that run main are in dialogues/.
import vectors { vec2 }
import ./command { Command }
import ./helpers { plate_at, star }
import ./plate { Crack, Length, Plate }
import ./session { Session }

type PointCount = Int where 0 <= it <= 30_000
type CrackSize = Int where 1 <= it <= 30_000

test "the memory that's allowed for a call holds any reply twice over" (
  points: PointCount,
  crack_size: CrackSize,
  side_mm: Length,
  is_first: Bool,
) {
  // The far corner prints the longest numbers.
  corner = List.filled(crack_size, vec2(side_mm, side_mm))
  cracked = Plate {
    ..plate_at(180.0, 0.0, if is_first { "1800-01-01" } else { "2000-01-01" }, "cracked"),
    width_mm: side_mm,
    height_mm: side_mm,
    cracks: List.filled(points.ceil_div(crack_size), corner),
  }

  plates = Frozen.of(Catalog.new([plate_at(180.0, 0.0), cracked]))
  allowed = talk.options(capacity_for(plates)).memory_per_connection
  var caller = Session.new(plates)
  for request in [
    Command.target(star(180.0, 0.0)),
    :search,
    :list(1),
    :browse(none),
    :next,
    :fill,
  ] {
    expect 2 * caller.answer(request).size <= allowed
  }
}

test "plates with up to 100 crack points cost no places" {
  whole = plate_at(180.0, 0.0)
  crack_size = each(1, 2, 100)
  crack: Crack = List.filled(crack_size, vec2(200.0, 100.0))
  cracks: List<Crack> = List.filled(100 / crack_size, crack)
  cracked = Catalog.new([Plate { ..whole, cracks }, Plate { ..whole, id: "A2", cracks }])
  expect capacity_for(cracked) == capacity_for(Catalog.new([whole, Plate { ..whole, id: "A2" }]))
}
