// Whether a design is accepted, and if it isn't, why.
import ./design { Design }
import ./heat { Corner, heat_up_to, salt_at, shown_flow, total_heat, water_at }
import ./pinch { gap_at, pinch }

must not panic

pub fn is_pinch_too_narrow(design: Design) -> Bool {
  // Though it goes by the pinch that's shown, the answer is that of the exact gaps.
  claim result == any corner: Corner {
    10 * gap_at(design, corner).top < design.minimum_pinch.units * gap_at(design, corner).bottom
  }

  pinch(design) < design.minimum_pinch
}

pub fn is_salt_too_cold(design: Design) -> Bool {
  claim result == any corner: Corner {
    10 * salt_at(design, corner).top < design.salt_minimum.units * salt_at(design, corner).bottom
  }

  design.salt_out < design.salt_minimum
}

pub fn is_accepted(design: Design) -> Bool {
  claim result == not (is_pinch_too_narrow(design) or is_salt_too_cold(design))

  // No accepted design needs heat to flow from the colder side to the hotter.
  claim if result {
    every corner: Corner { gap_at(design, corner).top > 0 }
  }

  not is_pinch_too_narrow(design) and not is_salt_too_cold(design)
}

// An engineer who sets the pumps to an accepted design's flow, as it's shown, breaks neither limit.
// By each corner, that much salt can give the water its heat without cooling too far.
pub proof fn shown_flow_is_enough(design: Design, corner: Corner) {
  require is_accepted(design)

  spec to_give = design.steam_flow.units * (total_heat(design) - heat_up_to(design, corner))
  spec per_tenth = 100 * shown_flow(design).units * design.salt_capacity.units
  spec coldest =
    max(water_at(design, corner).units + design.minimum_pinch.units, design.salt_minimum.units)
  claim per_tenth * (design.salt_in.units - coldest) >= to_give

  spec fall = design.salt_in.units - design.salt_out.units
  spec room = design.salt_in.units - coldest
  spec total = total_heat(design)
  spec part = total - heat_up_to(design, corner)
  more_salt_cools_less(per_tenth, design.steam_flow.units, fall, room, part, total)
}

// If the salt can give all of the heat over its whole fall, it can give any part of the heat over
// that part of its fall.
proof fn more_salt_cools_less(salt: Int, steam: Int, fall: Int, room: Int, part: Int, total: Int) {
  require fall > 0 and total > 0 and steam > 0 and part >= 0
  require salt * fall >= steam * total
  require room * total >= fall * part
  claim salt * room >= steam * part
}

// Designs were kept before there was reheat, and a saved list is refused if it has a rejected one.
// So a design without reheat has to be judged as it was then, which is written out here.
pub proof fn plain_verdict_is_unchanged(design: Design) {
  require design.reheat is none

  spec warming = design.water_capacity.units * (design.boiling_point.units - design.water_in.units)
  spec superheating =
    design.steam_capacity.units * (design.steam_out.units - design.boiling_point.units)
  spec total = warming + 1000 * design.latent_heat.units + superheating
  spec fall = design.salt_in.units - design.salt_out.units
  spec short = design.boiling_point.units + design.minimum_pinch.units - design.salt_out.units
  claim is_accepted(design)
    == (design.salt_out >= design.salt_minimum
      and design.salt_out - design.water_in >= design.minimum_pinch
      and fall * warming >= short * total
      and design.salt_in - design.steam_out >= design.minimum_pinch)
}
