import time

pub fn date(text: Str) -> time.Date { time.Date.read(text) else panic("that isn't a date") }

pub fn is_near(a: F64, b: F64, tolerance: F64 = 0.000_001) -> Bool { (a - b).abs() <= tolerance }
