// The heat balance backward. Given the salt's flow, this finds where the salt leaves.
// A flow here is counted in tenths of a kg/s.
import ./caution { cautions }
import ./design { Celsius, Design, Tenths }
import ./heat { shown_flow, total_heat }

must not panic

pub type BadFlow = too_little | too_much

// The heat that this much salt gives up in cooling to `tenths` of a degree, less what the water
// needs.
spec fn heat_to_spare(design: Design, flow: Int, tenths: Int) -> Int {
  100 * flow * design.salt_capacity.units * (design.salt_in.units - tenths)
    - design.steam_flow.units * total_heat(design)
}

spec fn is_too_little(design: Design, flow: Int) -> Bool {
  flow <= 0 or heat_to_spare(design, flow, 0) < 0
}

spec fn is_too_much(design: Design, flow: Int) -> Bool {
  heat_to_spare(design, flow, design.salt_in.units - 1) > 0
}

pub spec fn can_pump(design: Design, flow: Int) -> Bool {
  not is_too_little(design, flow) and not is_too_much(design, flow)
}

// Whether the salt leaves at this temperature, or less than a tenth of a degree above it.
pub spec fn leaves_at(design: Design, flow: Int, salt_out: Celsius) -> Bool {
  heat_to_spare(design, flow, salt_out.units + 1) < 0 <= heat_to_spare(design, flow, salt_out.units)
}

// Salt out is rounded down, so that the pinch never looks better than it is at this flow.
pub fn with_flow(design: Design, flow: Int) -> Design fails BadFlow {
  spec is_shown = flow == shown_flow(design).units
  claim succeeds == (is_shown or can_pump(design, flow))
  claim if not is_shown and is_too_little(design, flow) { fails :too_little }
  claim if not is_shown and is_too_much(design, flow) { fails :too_much }
  claim if succeeds {
    if is_shown { result == design } else { leaves_at(design, flow, result.salt_out) }
  }

  claim if succeeds {
    result == Design { ..design, salt_out: result.salt_out }
      and cautions(result) == cautions(design)
  }

  // The flow is shown rounded up, so working back from it could move Salt out.
  if flow == shown_flow(design).units { return design }
  if flow <= 0 { fail BadFlow.too_little }

  needed = design.steam_flow.units * total_heat(design)
  per_tenth = 100 * i128(flow) * design.salt_capacity.units
  if per_tenth > needed { fail BadFlow.too_much }
  fall = needed.ceil_div(Int(per_tenth))
  if fall > design.salt_in.units { fail BadFlow.too_little }
  Design { ..design, salt_out: design.salt_in - Tenths.units(fall) }
}
