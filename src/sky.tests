import ./helpers { date, is_near, star }

fn is_at(target: Target, day: Str, ra: F64, dec: F64) -> Bool {
  position = position_of(target.direction_on(date(day)))
  is_near(position.ra, ra, 0.000_01) and is_near(position.dec, dec, 0.000_01)
}

test "a star is at its given position on its epoch" {
  expect is_at(star(10.0, 20.0, 9000.0, 9000.0), "2000-01-01", 10.0, 20.0)
  expect is_at(Target { ..star(10.0, 20.0, 9000.0), epoch: 2016.0 }, "2016-01-01", 10.0, 20.0)
}

test "Barnard's Star goes from Gaia's position to its J2000 one" {
  gaia = Target { ..star(269.448_502_5, 4.739_420_1, -801.551, 10_362.394), epoch: 2016.0 }
  expect is_at(gaia, "2000-01-01", 269.452_077_0, 4.693_365_0)
}

test "a star drifts across 0h in either direction" {
  expect is_at(star(0.05, 0.0, east: 3600.0), "1900-01-01", 359.95, 0.0)
  expect is_at(star(359.95, 0.0, east: -3600.0), "1900-01-01", 0.05, 0.0)
  expect is_at(star(360.0, 0.0, east: -3600.0), "1900-01-01", 0.1, 0.0)
}

test "a star drifts over a pole and down the other side" {
  expect is_at(star(30.0, 89.96, north: -3600.0), "1900-01-01", 210.0, 89.94)
  expect is_at(star(30.0, -89.96, north: 3600.0), "1900-01-01", 210.0, -89.94)
  expect is_at(star(30.0, 90.0, east: 3600.0), "1900-01-01", 300.0, 89.9)
}

test "an eastward drift crosses more right ascension away from the equator" {
  expect is_at(star(100.0, 60.0, east: 36.0), "1900-01-01", 99.998, 60.0)
}

test "a camera doesn't see the sky behind it" {
  direction = star(10.0, 20.0).direction_on(date("1900-01-01"))
  expect project(direction, Position { ra: 190.0, dec: -20.0 }) is none
  expect project(direction, Position { ra: 10.0, dec: 20.0 }) is some(offset)
    and is_near(offset.length(), 0.0)
}
