// Places on the sky, and how a star moves among them. All are in the ICRS, which is J2000 for any
// practical purpose.
//
// The work is done on vectors, which have no seam at 0h and nothing special at the poles.
import time
import vectors { Vec2, Vec3, vec2, vec3 }

pub type RightAscension = F64 where 0.0 <= it <= 360.0  // degrees, where 360 is the same as 0
pub type Declination = F64 where -90.0 <= it <= 90.0    // degrees
pub type Magnitude = F64 where -30.0 <= it <= 30.0      // A larger magnitude is fainter.

// These take in every photograph of the sky, and catch a mistyped century.
const first_year = 1800
const last_year = 2200

pub type PlateDate = time.Date
  where first_year <= it.year <= last_year, "must be in the years 1800 to 2200"

pub type Epoch = F64 where F64(first_year) <= it <= F64(last_year)  // a Julian year, such as 2016.0

// In milliarcseconds a year. The fastest known star moves about a tenth of the limit.
pub type Drift = F64 where -100_000.0 <= it <= 100_000.0

pub data Position { ra: F64, dec: F64 }

pub data Target {
  ra: RightAscension,
  dec: Declination,
  east_drift: Drift,  // along the sky, so it already has the factor cos(dec), as Gaia's pmra does
  north_drift: Drift,
  magnitude: Magnitude,
  epoch: Epoch = 2000.0,  // when the star is at `ra` and `dec`
}

// Points from the observer to a place on the sky. Its length doesn't matter.
pub type Direction = Vec3<F64>

// A place on the sky, and which ways east and north are there. At a pole, they're as they would be
// just short of it on the meridian of `ra`.
type Axes { center: Direction, east: Direction, north: Direction }

fn axes_at(ra: F64, dec: F64) -> Axes {
  (sin_ra, cos_ra) = (ra.to_radians().sin(), ra.to_radians().cos())
  (sin_dec, cos_dec) = (dec.to_radians().sin(), dec.to_radians().cos())
  Axes {
    center: vec3(cos_dec * cos_ra, cos_dec * sin_ra, sin_dec),
    east: vec3(-sin_ra, cos_ra, 0.0),
    north: vec3(-sin_dec * cos_ra, -sin_dec * sin_ra, cos_dec),
  }
}

const j2000 = time.Date { year: 2000, month: 1, day: 1 }

// The Julian year at noon UTC.
fn epoch_of(date: time.Date) -> F64 { 2000.0 + F64(time.days_between(j2000, date)) / 365.25 }

// The star moves through space in a straight line, so its path on the sky is a great circle.
pub fn Target.direction_on(self, date: time.Date) -> Direction {
  axes = axes_at(@ra, @dec)
  years = epoch_of(date) - @epoch
  east = (@east_drift * years / 3_600_000.0).to_radians()
  north = (@north_drift * years / 3_600_000.0).to_radians()
  axes.center + axes.east.scale(east) + axes.north.scale(north)
}

pub fn position_of(direction: Direction) -> Position {
  ra = direction.y.atan2(direction.x).to_degrees()
  Position {
    ra: if ra < 0.0 { ra + 360.0 } else { ra },
    dec: direction.z.atan2(direction.xy().length()).to_degrees(),
  }
}

// Where a camera aimed at `center` images `direction` on a flat plate, as arcseconds east (x) and
// north (y) of the plate's center. Returns none for the half of the sky behind the camera.
pub fn project(direction: Direction, center: Position) -> Vec2<F64>? {
  axes = axes_at(center.ra, center.dec)
  depth = direction.dot(axes.center)
  if depth <= 0.0 { return none }
  vec2(direction.dot(axes.east), direction.dot(axes.north))
    .map(offset => (offset / depth).to_degrees() * 3600.0)
}
