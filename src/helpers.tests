import time
import ./plate { Plate }
import ./sky { Target }

pub fn date(text: Str) -> time.Date { time.Date.read(text) else panic("that isn't a date") }

pub fn is_near(a: F64, b: F64, tolerance: F64 = 0.000_001) -> Bool { (a - b).abs() <= tolerance }

pub fn star(ra: F64, dec: F64, east: F64 = 0.0, north: F64 = 0.0) -> Target {
  Target { ra, dec, east_drift: east, north_drift: north, magnitude: 10.0 }
}

// 200 by 100 mm, at a minute of arc to the millimeter.
pub fn plate_at(ra: F64, dec: F64, day: Str = "1900-01-01", id: Str = "A1") -> Plate {
  Plate {
    id,
    date: date(day),
    ra,
    dec,
    width_mm: 200.0,
    height_mm: 100.0,
    arcsec_per_mm: 60.0,
    limiting_magnitude: 15.0,
  }
}
