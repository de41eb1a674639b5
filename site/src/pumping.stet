// The heat balance backward. Given the salt's flow, this finds where the salt leaves.
// A flow here is counted in tenths of a kg/s.
import ./caution { cautions }
import ./design { Celsius, Design, Tenths }
import ./heat { Corner, heat_up_to, shown_flow, total_heat, water_at }
import ./verdict { is_accepted, shown_flow_is_enough }

must not panic

pub type BadFlow = too_little | too_much

// The heat that this much salt gives up in cooling to `tenths` of a degree, less what the water
// needs.
spec fn heat_to_spare(design: Design, flow: Int, tenths: Int) -> Int {
  100 * flow * design.salt_capacity.units * (design.salt_in.units - tenths)
    - design.steam_flow.units * total_heat(design)
}

spec fn is_too_little(design: Design, flow: Int) -> Bool {
  flow <= 0 or heat_to_spare(design, flow, 0) < 0
}

spec fn is_too_much(design: Design, flow: Int) -> Bool {
  heat_to_spare(design, flow, design.salt_in.units - 1) > 0
}

pub spec fn can_pump(design: Design, flow: Int) -> Bool {
  not is_too_little(design, flow) and not is_too_much(design, flow)
}

// Whether the salt leaves at this temperature, or less than a tenth of a degree above it.
pub spec fn leaves_at(design: Design, flow: Int, salt_out: Celsius) -> Bool {
  heat_to_spare(design, flow, salt_out.units + 1) < 0 <= heat_to_spare(design, flow, salt_out.units)
}

// Salt out is rounded down, so that the pinch never looks better than it is at this flow.
pub fn with_flow(design: Design, flow: Int) -> Design fails BadFlow {
  spec is_shown = flow == shown_flow(design).units
  claim succeeds == (is_shown or can_pump(design, flow))
  claim if not is_shown and is_too_little(design, flow) { fails :too_little }
  claim if not is_shown and is_too_much(design, flow) { fails :too_much }
  claim if succeeds {
    if is_shown { result == design } else { leaves_at(design, flow, result.salt_out) }
  }

  claim if succeeds {
    result == Design { ..design, salt_out: result.salt_out }
      and cautions(result) == cautions(design)
  }

  // The flow is shown rounded up, so working back from it could move Salt out.
  if flow == shown_flow(design).units { return design }
  if flow <= 0 { fail BadFlow.too_little }

  needed = design.steam_flow.units * total_heat(design)
  per_tenth = 100 * i128(flow) * design.salt_capacity.units
  if per_tenth > needed { fail BadFlow.too_much }
  fall = needed.ceil_div(Int(per_tenth))
  if fall > design.salt_in.units { fail BadFlow.too_little }
  Design { ..design, salt_out: design.salt_in - Tenths.units(fall) }
}

// No design is accepted on more salt than the pumps deliver. By each corner, the flow that was
// entered can give the water its heat without cooling past either limit.
pub proof fn entered_flow_is_enough(design: Design, flow: Int, corner: Corner) {
  spec to_give = design.steam_flow.units * (total_heat(design) - heat_up_to(design, corner))
  spec coldest =
    max(water_at(design, corner).units + design.minimum_pinch.units, design.salt_minimum.units)
  claim if with_flow(design, flow) returns pumped {
    shown_flow(pumped).units <= flow
      and if is_accepted(pumped) {
        100 * flow * design.salt_capacity.units * (design.salt_in.units - coldest) >= to_give
      }
  }

  if with_flow(design, flow) returns pumped {
    shown_flow_is_least(design, pumped.salt_out, flow)
    if is_accepted(pumped) {
      shown_flow_is_enough(pumped, corner)
      more_salt_gives_more(
        shown_flow(pumped).units,
        flow,
        design.salt_capacity.units,
        design.salt_in.units - coldest,
        to_give,
      )
    }
  }
}

// A flow that's been read off the page for some Salt out, such as the least flow, isn't too little.
// If it's taken, it reads the same again.
pub proof fn shown_flow_comes_back(design: Design, salt_out: Celsius) {
  require salt_out < design.salt_in

  spec flow = shown_flow(Design { ..design, salt_out }).units
  claim not is_too_little(design, flow)
  claim if with_flow(design, flow) returns pumped { shown_flow(pumped).units == flow }

  shown_flow_is_least(design, salt_out, flow)
  shown_flow_is_least(design, salt_out, flow - 1)
  if with_flow(design, flow) returns pumped {
    shown_flow_is_least(design, pumped.salt_out, flow)
    shown_flow_is_least(design, pumped.salt_out, flow - 1)
  }
}

// The flow that's shown for an outlet is the least that can carry the heat without passing it.
proof fn shown_flow_is_least(design: Design, salt_out: Celsius, flow: Int) {
  require salt_out < design.salt_in
  claim (shown_flow(Design { ..design, salt_out }).units <= flow)
    == (heat_to_spare(design, flow, salt_out.units) >= 0)
}

proof fn more_salt_gives_more(less: Int, more: Int, capacity: Int, room: Int, heat: Int) {
  require 0 < less <= more and capacity > 0 and 0 <= heat <= 100 * less * capacity * room
  claim 100 * more * capacity * room >= heat
}
