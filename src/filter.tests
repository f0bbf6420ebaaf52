import vectors { vec2 }
import ./helpers { date, plate_at, star }

// The star is at the center of the plate, 50 mm from the nearest edge and 5 magnitudes above its
// limit.
fn passes(filter: Filter, plate: Plate = plate_at(0.0, 0.0, "1934-12-13")) -> Bool {
  filter.passes(plate, star(0.0, 0.0))
}

fn between(first: Str, last: Str) -> Dates { Dates { first: date(first), last: date(last) } }

test "a plate passes on every bound, and fails just past any one" {
  exact = Filter {
    dates: between("1934-12-13", "1934-12-13"),
    depth: 5.0,
    scale: 60.0,
    clear: 50.0,
  }

  expect passes(exact)

  (tighter, removal) = each(
    (Change.dates(between("1934-12-14", "2200-12-31")), Change.dates(none)),
    (Change.dates(between("1800-01-01", "1934-12-12")), Change.dates(none)),
    (Change.depth(5.000_1), Change.depth(none)),
    (Change.scale(59.999), Change.scale(none)),
    (Change.clear(50.001), Change.clear(none)),
  )
  expect not passes(exact.after(tighter))
  expect passes(exact.after(tighter).after(removal))
  expect exact.after(tighter).after(:off) == Filter {}
}

test "the star has to be clear of every crack, however its distance is printed" {
  far: List<plate.Point> = [vec2(0.0, 0.0)]
  near: List<plate.Point> = [vec2(102.996, 0.0), vec2(102.996, 100.0)]
  cracked = Plate { ..plate_at(0.0, 0.0), cracks: each([far, near], [near, far]) }
  expect passes(Filter { clear: 2.995 }, cracked)
  expect not passes(Filter { clear: 3.0 }, cracked)

  chipped = Plate { ..cracked, cracks: [[vec2(103.0, 54.0)]] }
  expect passes(Filter { clear: 5.0 }, chipped)
  expect not passes(Filter { clear: 5.001 }, chipped)
}

test "the star has to be clear of each edge" {
  square = Plate { ..plate_at(180.0, 0.0), width_mm: 100.0 }
  target = each(star(180.5, 0.0), star(179.5, 0.0), star(180.0, 0.5), star(180.0, -0.5))
  expect Filter { clear: 19.99 }.passes(square, target)
  expect not Filter { clear: 20.0 }.passes(square, target)  // It's 19.9992 mm.
}

type TenThousandths = Int where -300_000 <= it <= 300_000

test "depth is rounded as it would be on paper" (a: TenThousandths, b: TenThousandths) {
  (limit, magnitude) = (max(a, b), min(a, b))
  glass = Plate { ..plate_at(0.0, 0.0), limiting_magnitude: F64(limit) / 10_000.0 }
  target = Target { ..star(0.0, 0.0), magnitude: F64(magnitude) / 10_000.0 }
  thousandths = (limit - magnitude + 5) / 10
  expect Filter { depth: F64(thousandths) / 1000.0 }.passes(glass, target)
  if Depth.of(F64(thousandths * 10 + 1) / 10_000.0) is some(deeper) {
    expect not Filter { depth: deeper }.passes(glass, target)
  }
}

test "a depth that ends in a half rounds up, whichever way its floats fall" {
  glass = Plate { ..plate_at(0.0, 0.0), limiting_magnitude: 13.5 }
  for thousandths in 1..=2000 {
    magnitude = F64(135_005 - 10 * thousandths) / 10_000.0
    expect glass.depth(Target { ..star(0.0, 0.0), magnitude }) == F64(thousandths) / 1000.0
  }
}
