// The pinch is the place where the salt is least far above the water.
import ./design { Design, Tenths }
import ./heat { Branch, Corner, Exchanger, heat_in, heat_up_to, salt_at, total_heat, water_at }
import ./ratio { Ratio }

must not panic

// How much hotter the salt is than the water, in kelvins. It's negative if the curves have crossed.
pub fn gap_at(design: Design, corner: Corner) -> Ratio {
  // A design's gaps have the same bottom, so they can be compared by their tops.
  claim result.bottom == 10 * total_heat(design)

  // The gap and the water's temperature add up to the salt's.
  claim result.bottom == salt_at(design, corner).bottom
    and 10 * result.top + water_at(design, corner).units * result.bottom
      == 10 * salt_at(design, corner).top

  salt = salt_at(design, corner)
  Ratio { top: salt.top - water_at(design, corner).units * total_heat(design), bottom: salt.bottom }
}

// Of two corners that tie, this is the first, and so the water's come before the reheater's.
pub fn pinch_corner(design: Design) -> Corner {
  claim every corner: Corner { gap_at(design, result).top <= gap_at(design, corner).top }
  claim every corner: Corner {
    if Int(corner) < Int(result) { gap_at(design, result).top < gap_at(design, corner).top }
  }

  claim if design.reheat is none { result is not (:reheater_inlet | :reheater_outlet) }

  cold_half = narrower(design, :cold_end, :boiling_starts)
  hot_half = narrower(design, :boiling_ends, :hot_end)
  on_water = narrower(design, cold_half, hot_half)
  if design.reheat is none { return on_water }
  narrower(design, on_water, narrower(design, :reheater_inlet, :reheater_outlet))
}

fn narrower(design: Design, first: Corner, second: Corner) -> Corner {
  if gap_at(design, second).top < gap_at(design, first).top { second } else { first }
}

// The pinch as it's shown. It's rounded down, so that a pinch of 9.96 K never reads as 10.0 K.
pub fn pinch(design: Design) -> Tenths {
  spec exact = gap_at(design, pinch_corner(design))
  claim result.units * exact.bottom <= 10 * exact.top < (result.units + 1) * exact.bottom

  gap_at(design, pinch_corner(design)).rounded_down()
}

// It's enough to look at the corners. At a place that's `part / whole` of the way through any
// exchanger, the curves are no closer than at the pinch. Each temperature here is multiplied by
// `whole` and the total heat, to keep it a whole number.
pub proof fn nowhere_is_closer(design: Design, exchanger: Exchanger, part: Int, whole: Int) {
  require 0 <= part <= whole and whole > 0

  spec total = total_heat(design)
  spec gained = heat_up_to(design, exchanger.inlet) * whole + heat_in(design, exchanger) * part
  spec salt_fall = design.salt_in.units - design.salt_out.units
  spec salt = design.salt_out.units * total * whole + salt_fall * gained
  spec inlet = water_at(design, exchanger.inlet).units
  spec outlet = water_at(design, exchanger.outlet).units
  spec water = (inlet * whole + (outlet - inlet) * part) * total
  claim salt - water >= gap_at(design, pinch_corner(design)).top * whole

  // The gap there is a weighted mean of the gaps at the exchanger's two ends.
  spec first = gap_at(design, exchanger.inlet).top
  spec last = gap_at(design, exchanger.outlet).top
  prove salt - water == first * (whole - part) + last * part
}

// Nor are they closer anywhere in a branch, where the salt falls straight from Salt in to the
// temperature at which it enters the boiler.
pub proof fn no_branch_is_closer(design: Design, branch: Branch, part: Int, whole: Int) {
  require 0 <= part <= whole and whole > 0

  spec leaving = salt_at(design, :boiling_ends).top
  spec salt = leaving * whole + (design.salt_in.units * total_heat(design) - leaving) * part
  spec inlet = water_at(design, branch.inlet).units
  spec outlet = water_at(design, branch.outlet).units
  spec steam = (inlet * whole + (outlet - inlet) * part) * total_heat(design)
  claim salt - steam >= gap_at(design, pinch_corner(design)).top * whole
}
