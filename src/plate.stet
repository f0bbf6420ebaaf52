// One glass plate, and where a star fell on it.
//
// Places on the glass are in millimeters from its left and bottom edges. It's held so that the sky
// looks as it does overhead: with no rotation, north is up and east is to the left.
import json { Json }
import vectors { Vec2, vec2 }
import ./sky { Declination, Magnitude, PlateDate, Position, RightAscension, Target }

// Callers type an id as one word, and it's sent back in replies.
pub type PlateId = Text
  where 1 <= it.size <= 64 and it.bytes.all(byte => byte is '!'..='~'),
    "must be 1 to 64 ASCII characters, with no spaces"

pub type Length = F64 where 1.0 <= it <= 10_000.0
pub type Scale = F64 where 0.01 <= it <= 100_000.0
pub type Rotation = F64 where -360.0 <= it <= 360.0

// Length repeats the number, since naming it there would change the message about a bad record.
pub const max_side_mm: Length = 10_000.0

expect Length.of(max_side_mm + 1e-9) is none

pub type Point = Vec2<F64>

// A line through these points. A single point is a chip.
pub type Crack = List<Point> where not it.is_empty(), "must have a point"

pub data Plate is Json {
  id: PlateId,
  date: PlateDate,
  ra: RightAscension,  // of the plate's center
  dec: Declination,
  width_mm: Length,
  height_mm: Length,
  arcsec_per_mm: Scale,
  limiting_magnitude: Magnitude,  // the faintest star that it shows
  rotation: Rotation = 0.0,       // which way its top faces, in degrees from north through east
  cracks: List<Crack> = [],
}
  where cracks.all(crack => crack.all(point => is_on_glass(point, width_mm, height_mm))),
    "has a crack that is off the glass"

fn is_on_glass(point: Point, width_mm: F64, height_mm: F64) -> Bool {
  0.0 <= point.x <= width_mm and 0.0 <= point.y <= height_mm
}

// Where the target was on this plate's own date, or none if that's off the glass.
pub fn Plate.locate(self, target: Target) -> Point? {
  claim if result is some(spot) { 0.0 <= spot.x <= @width_mm and 0.0 <= spot.y <= @height_mm }

  // The edges are part of the glass.
  claim identical(result, match @image_of(target) {
    some(spot) if 0.0 <= spot.x <= @width_mm and 0.0 <= spot.y <= @height_mm => spot
    else => none
  })

  spot = try @image_of(target)
  if is_on_glass(spot, @width_mm, @height_mm) { spot } else { none }
}

// Where the target would have been on a plate with no edges, or none if it was behind the camera.
fn Plate.image_of(self, target: Target) -> Point? {
  offset = try sky.project(target.direction_on(@date), Position { ra: @ra, dec: @dec })
  (sin, cos) = (@rotation.to_radians().sin(), @rotation.to_radians().cos())
  leftward = (offset.x * cos - offset.y * sin) / @arcsec_per_mm
  upward = (offset.x * sin + offset.y * cos) / @arcsec_per_mm
  vec2(@width_mm / 2.0 - leftward, @height_mm / 2.0 + upward)
}

pub fn Plate.shows(self, target: Target) -> Bool {
  // A star that is exactly at the limit is shown, and a fainter one isn't.
  claim result == (@locate(target) is not none and not (target.magnitude > @limiting_magnitude))

  target.magnitude <= @limiting_magnitude and @locate(target) is not none
}

// How far the plate's limit is beyond the target's magnitude, to the nearest thousandth.
pub fn Plate.depth(self, target: Target) -> F64 {
  // A NaN would never be less than a filter's bound, so it would always pass.
  claim not result.is_nan()

  // The first rounding takes off the floats' error, which would otherwise decide which way a half
  // goes.
  trillionths = ((@limiting_magnitude - target.magnitude) * 1e12).round()
  (trillionths / 1e9).round() / 1000.0
}

// A plate that shows the target, and where to look on it.
pub data Sighting { plate: read Plate, spot: Point }

pub data Margins { left: F64, right: F64, bottom: F64, top: F64 }

pub fn Sighting.margins(self) -> Margins {
  Margins {
    left: @spot.x,
    right: @plate.width_mm - @spot.x,
    bottom: @spot.y,
    top: @plate.height_mm - @spot.y,
  }
}

// A distance is rounded before it's compared, or the floats' error would decide an exact bound or a
// tie. Dividing gives the very float that a caller's bound of six decimals is read as.
fn to_millionths(distance_mm: F64) -> F64 { (distance_mm * 1e6).round() / 1e6 }

fn Sighting.edge_clearance(self) -> F64 {
  Margins { left, right, bottom, top } = @margins()
  to_millionths(min(min(left, right), min(bottom, top)))
}

fn Sighting.crack_clearance(self, crack: Crack) -> F64 {
  to_millionths(distance_to_crack(@spot, crack))
}

pub fn Sighting.is_clear_by(self, least_mm: F64) -> Bool {
  @edge_clearance() >= least_mm and @plate.cracks.all(crack => @crack_clearance(crack) >= least_mm)
}

// Any closer to an edge or a crack, and the star's image may be spoiled.
const safe_distance_mm = 3.0

pub fn Sighting.is_near_edge(self) -> Bool { @edge_clearance() < safe_distance_mm }

pub fn Sighting.is_near_crack(self) -> Bool {
  @plate.cracks.any(crack => @crack_clearance(crack) < safe_distance_mm)
}

// Lower is better for a scan, comparing the fields in turn: sound glass around the star comes
// first, then a deeper plate, and then more room around the star.
pub data Rank { is_marked: Bool, negated_limit: F64, negated_clearance: F64 }

Rank is Ordered

pub fn Sighting.rank(self) -> Rank {
  Rank {
    is_marked: @is_near_edge() or @is_near_crack(),
    negated_limit: -@plate.limiting_magnitude,
    negated_clearance: -@edge_clearance(),
  }
}

pub data MeasuredCrack { crack: read Crack, distance_mm: F64 }

// Cracks that are as near stay in the catalog's order.
pub fn Sighting.cracks_nearest_first(self) -> List<MeasuredCrack> {
  var measured = @plate.cracks.map(crack => MeasuredCrack {
    crack,
    distance_mm: distance_to_crack(@spot, crack),
  })

  measured.sort_by(entry => entry.distance_mm)
  measured
}

// This isn't rounded, since it's also printed.
fn distance_to_crack(spot: Point, crack: Crack) -> F64 {
  var nearest = (spot - crack[0]).length()
  for end in 1..crack.size {
    nearest = min(nearest, distance_to_segment(spot, crack[end - 1], crack[end]))
  }

  nearest
}

fn distance_to_segment(spot: Point, start: Point, end: Point) -> F64 {
  segment = end - start
  along = (spot - start).dot(segment)
  if along <= 0.0 { return (spot - start).length() }
  if along >= segment.length_squared() { return (spot - end).length() }
  segment.cross(spot - start).abs() / segment.length()
}
