// The colder the salt leaves, the less of it has to flow. This finds how cold it may leave.
import ./design { Celsius, Design, Tenths }
import ./heat {
  Corner, heat_in, heat_up_to, hottest_steam, is_either_branch_working, salt_flow, total_heat,
  water_at,
}
import ./pinch { gap_at }
import ./ratio { Term }
import ./verdict { is_accepted, is_pinch_too_narrow }

must not panic

// The accepted design with the least salt flow, of those that differ from this one only in the
// temperature at which the salt leaves. It's none if they're all rejected.
pub fn with_least_flow(design: Design) -> Design? {
  claim if result is some(best) {
    is_accepted(best) and best == Design { ..design, salt_out: best.salt_out }
  }

  // The salt's outlet has no effect on the gaps at the hot end.
  if design.salt_in - hottest_steam(design) < design.minimum_pinch { return none }

  // The gap widens through the boiler, so the end of boiling never sets the limit.
  var by_pinch = max(coldest_outlet(design, :cold_end), coldest_outlet(design, :boiling_starts))

  // If both branches are idle, the reheater's inlet is at the hot end too.
  if is_either_branch_working(design) {
    by_pinch = max(by_pinch, coldest_outlet(design, :reheater_inlet))
  }

  salt_out = max(by_pinch, design.salt_minimum)
  if salt_out >= design.salt_in { return none }
  proof limits_are_exact(design, salt_out)
  Design { ..design, salt_out }
}

// The coldest that the salt may leave and still keep the minimum gap at one corner.
fn coldest_outlet(design: Design, corner: Corner) -> Tenths {
  require heat_up_to(design, corner) < total_heat(design)

  total = total_heat(design)
  gained = heat_up_to(design, corner)
  needed = water_at(design, corner).units + design.minimum_pinch.units
  Tenths.units((needed * total - design.salt_in.units * gained).ceil_div(total - gained))
}

// If any outlet temperature is accepted, then one is found, and it needs no more salt.
pub proof fn no_flow_is_less(design: Design, salt_out: Celsius) {
  require salt_out < design.salt_in

  spec other = Design { ..design, salt_out }

  require is_accepted(other)

  claim with_least_flow(design) is some(best)
    and best.salt_out <= salt_out
    and salt_flow(best).top * salt_flow(other).bottom
      <= salt_flow(other).top * salt_flow(best).bottom

  limits_are_exact(design, salt_out)
}

proof fn limits_are_exact(design: Design, salt_out: Celsius) {
  require salt_out < design.salt_in

  spec other = Design { ..design, salt_out }
  claim is_accepted(other)
    == (design.salt_in - hottest_steam(design) >= design.minimum_pinch
      and salt_out >= coldest_outlet(design, :cold_end)
      and salt_out >= coldest_outlet(design, :boiling_starts)
      and (heat_in(design, :both_branches) == 0
        or salt_out >= coldest_outlet(design, :reheater_inlet))
      and salt_out >= design.salt_minimum)

  spec total = total_heat(design)
  spec least = design.minimum_pinch.units * total
  prove total_heat(other) == total
  outlet_is_exact(design, salt_out, :cold_end)
  outlet_is_exact(design, salt_out, :boiling_starts)
  if is_either_branch_working(design) { outlet_is_exact(design, salt_out, :reheater_inlet) }
  prove (gap_at(other, :reheater_outlet).top >= least)
    == (design.salt_in - water_at(design, :reheater_outlet) >= design.minimum_pinch)
  prove if heat_in(design, :both_branches) == 0 {
    gap_at(other, :reheater_inlet).top == gap_at(other, :reheater_outlet).top
  }

  prove gap_at(other, :boiling_ends).top >= gap_at(other, :boiling_starts).top
  prove (gap_at(other, :hot_end).top >= least)
    == (design.salt_in - design.steam_out >= design.minimum_pinch)
}

proof fn outlet_is_exact(design: Design, salt_out: Celsius, corner: Corner) {
  require salt_out < design.salt_in and heat_up_to(design, corner) < total_heat(design)

  spec gap = gap_at(Design { ..design, salt_out }, corner)
  claim (salt_out >= coldest_outlet(design, corner))
    == (gap.top >= design.minimum_pinch.units * total_heat(design))

  spec total = total_heat(design)
  spec gained = heat_up_to(design, corner)
  spec needed = water_at(design, corner).units + design.minimum_pinch.units
  spec shortfall = needed * total - design.salt_in.units * gained

  // Each degree at the outlet widens the gap by the part of the heat that's still to be gained.
  prove gap.top - design.minimum_pinch.units * total
    == salt_out.units * (total - gained) - shortfall
  ceiling_is_least(salt_out.units, shortfall, total - gained)
}

proof fn ceiling_is_least(n: Int, top: Term, bottom: Term) {
  require bottom > 0
  claim (n >= top.ceil_div(bottom)) == (n * bottom >= top)
}
