// One glass plate, as the catalog records it.
import json { Json }
import ./sky { Declination, Magnitude, PlateDate, RightAscension }

// Callers type an id as one word, and it's sent back in replies.
pub type PlateId = Text
  where 1 <= it.size <= 64 and it.bytes.all(byte => byte is '!'..='~'),
    "must be 1 to 64 ASCII characters, with no spaces"

pub type Length = F64 where 1.0 <= it <= 10_000.0
pub type Scale = F64 where 0.01 <= it <= 100_000.0

pub data Plate is Json {
  id: PlateId,
  date: PlateDate,
  ra: RightAscension,  // of the plate's center
  dec: Declination,
  width_mm: Length,
  height_mm: Length,
  arcsec_per_mm: Scale,
  limiting_magnitude: Magnitude,  // the faintest star that it shows
}
