import random
import time
import ./filter { Filter }
import ./helpers { date, is_near, plate_at, star }

fn is_at(spot: Point?, x: F64, y: F64) -> Bool {
  spot is some(point) and is_near(point.x, x, 0.01) and is_near(point.y, y, 0.01)
}

test "north is up and east is to the left, until the plate is rotated" {
  upright = plate_at(180.0, 0.0)
  expect is_at(upright.locate(star(180.0, 0.0)), 100.0, 50.0)
  expect is_at(upright.locate(star(180.5, 0.0)), 70.0, 50.0)
  expect is_at(upright.locate(star(180.0, 0.5)), 100.0, 80.0)

  east_up = Plate { ..upright, rotation: 90.0 }
  expect is_at(east_up.locate(star(180.5, 0.0)), 100.0, 80.0)
  expect is_at(east_up.locate(star(180.0, 0.5)), 130.0, 50.0)
}

test "a star is looked for where it was on the plate's date" {
  runaway = star(180.0, 1.0, north: 18_000.0)  // half a degree in a century
  expect is_at(plate_at(180.0, 0.0, "1900-01-01").locate(runaway), 100.0, 80.0)
  expect plate_at(180.0, 0.0, "1990-01-01").locate(runaway) is none
  expect plate_at(180.0, 1.5, "1900-01-01").locate(runaway) is none
}

test "a plate reaches across 0h and over a pole" {
  expect is_at(plate_at(0.25, 0.0).locate(star(359.75, 0.0)), 130.0, 50.0)
  expect is_at(plate_at(359.75, 0.0).locate(star(0.25, 0.0)), 70.0, 50.0)
  expect is_at(plate_at(10.0, 89.75).locate(star(190.0, 89.75)), 100.0, 80.0)
  expect is_at(plate_at(0.0, -90.0).locate(star(90.0, -89.5)), 70.0, 50.0)
  expect is_at(plate_at(0.0, 90.0).locate(star(each(0.0, 77.0, 360.0), 90.0)), 100.0, 50.0)
}

test "a wide-angle plate covers a star that is almost at a right angle to its center" {
  wide = Plate { ..plate_at(180.0, 0.0), width_mm: 400.0, arcsec_per_mm: 100_000.0 }
  expect is_at(wide.locate(star(269.0, 0.0)), 81.83, 50.0)  // 2.0626 mm times tan 89 is 118.17
  expect wide.locate(star(each(269.5, 270.0, 271.0, 89.0), 0.0)) is none
}

test "a plate doesn't cover the opposite side of the sky" {
  expect plate_at(180.0, 30.0).locate(star(0.0, -30.0)) is none
}

test "a star that is exactly on an edge or a corner is covered, and one just past it isn't" {
  target = star(each(179.5, 180.5), each(-0.25, 0.25))
  offset = sky.project(target.direction_on(date("1900-01-01")), Position { ra: 180.0, dec: 0.0 })
    else panic("the star is in front of the camera")

  // Cut the glass so that the star is on its side, on its top or bottom, or on both.
  (on_side, on_end) = each((true, false), (false, true), (true, true))
  glass = Plate {
    ..plate_at(180.0, 0.0),
    width_mm: if on_side { 2.0 * offset.x.abs() / 60.0 } else { 200.0 },
    height_mm: if on_end { 2.0 * offset.y.abs() / 60.0 } else { 100.0 },
  }

  expect glass.shows(target)
  spot = glass.locate(target) else panic("a plate covers what it shows")
  expect (spot.x == if target.ra > 180.0 { 0.0 } else { glass.width_mm }) == on_side
  expect (spot.y == if target.dec < 0.0 { 0.0 } else { glass.height_mm }) == on_end
  expect Sighting { plate: glass, spot }.is_near_edge()

  expect Plate { ..glass, width_mm: glass.width_mm - 1e-12 }.shows(target) == not on_side
  expect Plate { ..glass, height_mm: glass.height_mm - 1e-12 }.shows(target) == not on_end
}

test "a plate shows stars down to its limit" {
  expect plate_at(180.0, 0.0).shows(Target { ..star(180.0, 0.0), magnitude: 15.0 })
  expect not plate_at(180.0, 0.0).shows(Target { ..star(180.0, 0.0), magnitude: 15.01 })
}

test "a crack is measured at its nearest point" {
  bent: Crack = [vec2(0.0, 0.0), vec2(10.0, 0.0), vec2(10.0, 0.0), vec2(10.0, 10.0)]
  expect distance_to_crack(vec2(4.0, 3.0), bent) == 3.0
  expect distance_to_crack(vec2(8.0, 7.0), bent) == 2.0
  expect distance_to_crack(vec2(13.0, 14.0), bent) == 5.0
  expect distance_to_crack(vec2(10.0, 5.0), bent) == 0.0
  expect distance_to_crack(vec2(3.0, 4.0), [vec2(0.0, 0.0)]) == 5.0
}

// Closes in on the nearest point by walking along the line, so it shares no formula with the code.
fn searched_distance(spot: Point, start: Point, end: Point) -> F64 {
  var near = start, far = end
  for _ in 0..80 {
    third = (far - near).scale(1.0 / 3.0)
    if (near + third - spot).length() < (far - third - spot).length() {
      far = far - third
    } else {
      near = near + third
    }
  }

  (near - spot).length()
}

type Corners = List<(u8, u8)> where 1 <= it.size <= 6

test "a crack's distance agrees with a search along it" (corners: Corners, x: u8, y: u8) {
  // Small numbers are drawn most often, so many segments are under a millimeter long.
  crack: Crack = corners.map(((across, up)) => vec2(F64(across), F64(up)).scale(0.3))
  spot = vec2(F64(x), F64(y)).scale(0.3)
  distances = List.filled_by(crack.size, end => {
    searched_distance(spot, crack[max(end - 1, 0)], crack[end])
  })

  expect distances.min() is some(least) and is_near(distance_to_crack(spot, crack), least)
}

test "a star is near an edge or a crack when it's under 3 mm from it" {
  chipped = Plate { ..plate_at(180.0, 0.0), cracks: [[vec2(9.0, 9.0)], [vec2(50.0, 50.0)]] }
  (gap, is_close) = each((2.99, true), (3.0, false))
  for spot in [vec2(gap, 50.0), vec2(200.0 - gap, 50.0), vec2(90.0, gap), vec2(90.0, 100.0 - gap)] {
    expect Sighting { plate: chipped, spot }.is_near_edge() == is_close
  }

  expect Sighting { plate: chipped, spot: vec2(50.0, 50.0 + gap) }.is_near_crack() == is_close
}

test "a plate with either mark, or both, ranks after a sound one" {
  sound = plate_at(180.0, 0.0)
  deeper = Plate { ..sound, limiting_magnitude: 20.0, cracks: [[vec2(1.0, 1.0), vec2(50.0, 50.0)]] }
  marked = each(vec2(199.0, 50.0), vec2(50.0, 51.0), vec2(1.0, 2.0))
  expect Sighting { plate: sound, spot: vec2(3.0, 3.0) }.rank()
    < Sighting { plate: deeper, spot: marked }.rank()
}

// The model below is a navigator's spherical trigonometry, in radians. It has no vectors, and
// shares nothing with the code.
type Place { ra: F64, dec: F64 }

// How far `to` is from `from`, and on what bearing east of north.
fn course(from: Place, to: Place) -> (F64, F64) {
  turn = to.ra - from.ra
  east = to.dec.cos() * turn.sin()
  north = from.dec.cos() * to.dec.sin() - from.dec.sin() * to.dec.cos() * turn.cos()
  ahead = from.dec.sin() * to.dec.sin() + from.dec.cos() * to.dec.cos() * turn.cos()
  (east.hypot(north).atan2(ahead), east.atan2(north))
}

// Solves the triangle that the two places make with the north pole.
fn travel(from: Place, distance: F64, bearing: F64) -> Place {
  (from_pole, turn) = course(
    Place { ra: 0.0, dec: from.dec },
    Place { ra: bearing, dec: 90.0.to_radians() - distance },
  )
  Place { ra: from.ra + turn, dec: 90.0.to_radians() - from_pole }
}

fn model_place(target: Target, year: F64) -> Place {
  drift = (target.east_drift.hypot(target.north_drift) / 3_600_000.0).to_radians()
  travel(
    Place { ra: target.ra.to_radians(), dec: target.dec.to_radians() },
    (drift * (year - target.epoch)).atan(),
    target.east_drift.atan2(target.north_drift),
  )
}

fn model_spot(glass: Plate, target: Target) -> Point {
  julian_day = 2_440_588.0 + F64(glass.date.day_number())
  (distance, bearing) = course(
    Place { ra: glass.ra.to_radians(), dec: glass.dec.to_radians() },
    model_place(target, 2000.0 + (julian_day - 2_451_545.0) / 365.25),
  )
  radius = distance.tan() * 206_264.806_247_096 / glass.arcsec_per_mm
  angle = bearing - glass.rotation.to_radians()
  vec2(glass.width_mm / 2.0 - radius * angle.sin(), glass.height_mm / 2.0 + radius * angle.cos())
}

fn between(edit rng: random.Rng, low: F64, high: F64) -> F64 { low + rng.float() * (high - low) }

test "a spot agrees with spherical trigonometry" (seed: u64) {
  var rng = random.new(seed), hits = 0
  for trial in 0..400 {
    target = Target {
      ra: [0.0, 0.1, 359.9, 360.0, between(edit rng, 0.0, 360.0)][trial % 5],
      dec: [90.0, -90.0, 89.8, -89.8, 0.0, 60.0, between(edit rng, -90.0, 90.0)][trial % 7],
      east_drift: between(edit rng, -20_000.0, 20_000.0),
      north_drift: between(edit rng, -20_000.0, 20_000.0),
      magnitude: 10.0,
      epoch: between(edit rng, 1950.0, 2020.0),
    }

    scale = [20.0, 60.0, 1200.0][trial % 3]
    distance = (between(edit rng, 0.0, 120.0) * scale / 3600.0).to_radians()
    center = travel(model_place(target, 1925.0), distance, between(edit rng, 0.0, 6.3))
    glass = Plate {
      ..plate_at((center.ra.to_degrees() + 360.0) % 360.0, center.dec.to_degrees()),
      date: time.Date { year: 1860 + rng.below(130), month: 1 + rng.below(12), day: 28 },
      arcsec_per_mm: scale,
      rotation: between(edit rng, -360.0, 360.0),
    }

    expected = model_spot(glass, target)
    if 0.0 <= expected.x <= 200.0 and 0.0 <= expected.y <= 100.0 {
      expect glass.locate(target) is some(spot) and is_near((spot - expected).length(), 0.0)
      hits += 1
    } else {
      expect glass.locate(target) is none
    }
  }

  expect 100 < hits < 300  // so that both answers were tried
}

// A plate of any scale and rotation, centered anywhere on the sky.
fn drawn_plate(edit rng: random.Rng) -> Plate {
  Plate {
    ..plate_at(between(edit rng, 0.0, 360.0), between(edit rng, -90.0, 90.0)),
    arcsec_per_mm: [0.01, 10.0, 60.0, 600.0, 100_000.0][rng.below(5)],
    rotation: between(edit rng, -180.0, 180.0),
  }
}

fn sighting_of(glass: Plate, target: Target) -> Sighting {
  Sighting { plate: glass, spot: glass.locate(target) else panic("the star is on the glass") }
}

fn mm(millionths: Int) -> F64 { F64(millionths) / 1e6 }

type Millionths = Int where 500_000 <= it <= 2_500_000_000
type Nearest = side | end | chip | crack

test "an exact distance is on the right side of every bound" (
  seed: u64,
  drawn: Millionths,
  nearest: Nearest,
) {
  var rng = random.new(seed)
  for gap in [drawn, 500_000 + rng.below(2_000_000_000), 2_999_999, 3_000_000] {
    // The star is at the center, `gap` from the nearest thing and twice that from the others.
    wide = Plate { ..drawn_plate(edit rng), width_mm: mm(4 * gap), height_mm: mm(4 * gap) }
    glass = match nearest {
      :side => Plate { ..wide, width_mm: mm(2 * gap) }
      :end => Plate { ..wide, height_mm: mm(2 * gap) }
      :chip => Plate { ..wide, cracks: [[vec2(mm(gap), mm(2 * gap))]] }
      :crack => Plate { ..wide, cracks: [[vec2(0.0, mm(3 * gap)), vec2(mm(4 * gap), mm(3 * gap))]] }
    }

    target = star(glass.ra, glass.dec)
    expect Filter { clear: mm(gap) }.passes(glass, target)
    expect not Filter { clear: mm(gap) + 1e-7 }.passes(glass, target)
    sighting = sighting_of(glass, target)
    expect (sighting.is_near_edge() or sighting.is_near_crack()) == (gap < 3_000_000)
  }
}

test "a square plate ranks the same after any quarter turn" (seed: u64) {
  var rng = random.new(seed)
  glass = Plate { ..drawn_plate(edit rng), width_mm: 100.0 }
  offset = (between(edit rng, 0.0, 49.0) * glass.arcsec_per_mm / 3600.0).to_radians().atan()
  center = Place { ra: glass.ra.to_radians(), dec: glass.dec.to_radians() }
  place = travel(center, offset, between(edit rng, 0.0, 6.3))
  target = star((place.ra.to_degrees() + 360.0) % 360.0, place.dec.to_degrees())
  for turn in [90.0, 180.0, -90.0] {
    turned = Plate { ..glass, rotation: glass.rotation + turn }
    expect sighting_of(turned, target).rank() == sighting_of(glass, target).rank()
  }
}

test "a distance goes to the nearest millionth before it's compared" {
  (gap, rounded) = each((2.999_999_4, 2.999_999), (2.999_999_6, 3.0), (3.000_000_4, 3.0))
  whole = plate_at(180.0, 0.0)
  chipped = Plate { ..whole, cracks: [[vec2(50.0, 50.0)]] }
  by_edge = Sighting { plate: whole, spot: vec2(gap, 50.0) }
  by_chip = Sighting { plate: chipped, spot: vec2(50.0, 50.0 + gap) }
  expect by_edge.is_near_edge() == (rounded < 3.0) and by_chip.is_near_crack() == (rounded < 3.0)
  expect by_edge.rank() == Sighting { plate: whole, spot: vec2(rounded, 50.0) }.rank()
  for sighting in [by_edge, by_chip] {
    expect sighting.is_clear_by(rounded) and not sighting.is_clear_by(rounded + 1e-7)
  }
}
