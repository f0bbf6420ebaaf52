// The conditions that a caller sets on the plates that were found. Every bound is inclusive.
import ./plate { Plate, Scale, Sighting }
import ./sky { PlateDate, Target }

pub data Dates { first: PlateDate, last: PlateDate } where first <= last

pub type Depth = F64 where 0.0 <= it <= 60.0          // magnitudes
pub type Clearance = F64 where 0.0 <= it <= 10_000.0  // millimeters

pub data Filter {
  dates: Dates? = none,
  depth: Depth? = none,
  scale: Scale? = none,
  clear: Clearance? = none,
}

// Sets one condition, or removes it if it holds none. `off` removes them all.
pub type Change = dates(Dates?) | depth(Depth?) | scale(Scale?) | clear(Clearance?) | off

pub fn Filter.after(self, change: Change) -> Filter {
  match change {
    :dates(dates) => Filter { ..self, dates }
    :depth(depth) => Filter { ..self, depth }
    :scale(scale) => Filter { ..self, scale }
    :clear(clear) => Filter { ..self, clear }
    :off => Filter {}
  }
}

pub fn Filter.passes(self, plate: Plate, target: Target) -> Bool {
  // A plate passes just when it meets every condition that is set.
  claim result
    == ((if @dates is some(dates) { dates.first <= plate.date and plate.date <= dates.last })
      and (if @depth is some(least) { plate.depth(target) >= least })
      and (if @scale is some(most) { plate.arcsec_per_mm <= most })
      and (if @clear is some(least) {
        plate.locate(target) is some(spot) and Sighting { plate, spot }.is_clear_by(least)
      }))

  if @dates is some(dates) and not (dates.first <= plate.date <= dates.last) { return false }
  if @depth is some(least) and plate.depth(target) < least { return false }
  if @scale is some(most) and plate.arcsec_per_mm > most { return false }

  // This comes last, since it costs the most.
  least_mm = @clear else return true
  plate.locate(target) is some(spot) and Sighting { plate, spot }.is_clear_by(least_mm)
}
