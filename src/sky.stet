// Places on the sky. All of them are in the ICRS, which is J2000 for any practical purpose.
import time

pub type RightAscension = F64 where 0.0 <= it <= 360.0  // degrees, where 360 is the same as 0
pub type Declination = F64 where -90.0 <= it <= 90.0    // degrees
pub type Magnitude = F64 where -30.0 <= it <= 30.0      // A larger magnitude is fainter.

// These take in every photograph of the sky, and catch a mistyped century.
pub const first_year = 1800
pub const last_year = 2200

pub type PlateDate = time.Date
  where first_year <= it.year <= last_year, "must be in the years 1800 to 2200"
