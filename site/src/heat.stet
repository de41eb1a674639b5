// The heat balance. Salt and water pass through three exchangers in opposite directions. The
// third has two branches, the superheater and any reheater, which stand side by side.
//
// A "heat" here is for one kilogram, in thousandths of a joule. That's what comes of multiplying
// the units of a heat capacity by those of a temperature and by a percent, so it's always a whole
// number.
import ./design { Celsius, Design, HeatCapacity, Tenths }
import ./ratio { Ratio }

must not panic

// The ends and kinks of the water's curve, and then the two ends of the reheat's line. Without
// reheat, that line is taken to lie on the superheater's, where it adds nothing.
pub type Corner =
  | cold_end
  | boiling_starts
  | boiling_ends
  | hot_end
  | reheater_inlet
  | reheater_outlet

// In the order that the water reaches them.
pub const water_corners: List<Corner> = [:cold_end, :boiling_starts, :boiling_ends, :hot_end]
pub const reheat_corners: List<Corner> = [:reheater_inlet, :reheater_outlet]

// Each has one of the three shares of the heat.
pub table Exchanger | inlet: Corner   | outlet: Corner {
  preheater         | :cold_end       | :boiling_starts
  boiler            | :boiling_starts | :boiling_ends
  both_branches     | :boiling_ends   | :hot_end
}

// The hot salt divides between these, and joins again before the boiler.
pub table Branch | title: Str    | inlet: Corner   | outlet: Corner {
  superheater    | "Superheater" | :boiling_ends   | :hot_end
  reheater       | "Reheater"    | :reheater_inlet | :reheater_outlet
}

// The heat that it takes to warm some percent of a kilogram.
fn sensible_heat(capacity: HeatCapacity, from: Celsius, to: Celsius, percent: Int = 100) -> Int {
  require from <= to and 1 <= percent <= 100
  claim 0 <= result <= 27_000_000_000 and (result == 0) == (from == to)

  percent * capacity.units * (to.units - from.units)
}

// The heat that's gained in one branch, for each kilogram of the whole steam flow.
pub fn branch_heat(design: Design, branch: Branch) -> Int {
  claim 0 <= result <= 27_000_000_000

  match branch {
    :superheater => sensible_heat(design.steam_capacity, design.boiling_point, design.steam_out)
    :reheater => match design.reheat {
      some(reheat) =>
        sensible_heat(reheat.capacity, reheat.inlet, reheat.outlet, percent: reheat.part)
      none => 0
    }
  }
}

// The heat that a kilogram of water gains in one exchanger.
pub fn heat_in(design: Design, exchanger: Exchanger) -> Int {
  claim 0 <= result <= 54_000_000_000

  match exchanger {
    :preheater => sensible_heat(design.water_capacity, design.water_in, design.boiling_point)
    :boiler => design.latent_heat.units * 100_000
    :both_branches => branch_heat(design, :superheater) + branch_heat(design, :reheater)
  }
}

pub fn is_either_branch_working(design: Design) -> Bool { heat_in(design, :both_branches) > 0 }

// The heat that a kilogram of water has gained by the time that it reaches a corner.
pub fn heat_up_to(design: Design, corner: Corner) -> Int {
  match corner {
    :cold_end => 0
    :boiling_starts => heat_in(design, :preheater)
    :boiling_ends | :reheater_inlet => heat_in(design, :preheater) + heat_in(design, :boiler)
    :hot_end | :reheater_outlet => total_heat(design)
  }
}

pub fn total_heat(design: Design) -> Int {
  heat_in(design, :preheater) + heat_in(design, :boiler) + heat_in(design, :both_branches)
}

// The heat that a kilogram of salt loses between the two tanks.
fn salt_heat(design: Design) -> Int {
  claim 0 < result <= 27_000_000_000

  sensible_heat(design.salt_capacity, design.salt_out, design.salt_in)
}

pub fn water_at(design: Design, corner: Corner) -> Celsius {
  match corner {
    :cold_end => design.water_in
    :boiling_starts | :boiling_ends => design.boiling_point
    :hot_end => design.steam_out
    :reheater_inlet => design.reheat?.inlet else design.boiling_point
    :reheater_outlet => design.reheat?.outlet else design.steam_out
  }
}

pub fn hottest_steam(design: Design) -> Celsius {
  max(design.steam_out, water_at(design, :reheater_outlet))
}

// In °C. The salt's temperature is a straight line against the heat transferred.
pub fn salt_at(design: Design, corner: Corner) -> Ratio {
  claim if corner == :cold_end { 10 * result.top == design.salt_out.units * result.bottom }
  claim if corner is :hot_end | :reheater_outlet {
    10 * result.top == design.salt_in.units * result.bottom
  }

  rise = (design.salt_in.units - design.salt_out.units) * heat_up_to(design, corner)
  Ratio { top: design.salt_out.units * total_heat(design) + rise, bottom: 10 * total_heat(design) }
}

// The heat that all the water gains, in MW.
pub fn duty(design: Design) -> Ratio {
  Ratio { top: design.steam_flow.units * total_heat(design), bottom: 10_000_000_000 }
}

// In kg/s. The flow is never stored, so it can't fall out of step with the temperatures.
pub fn salt_flow(design: Design) -> Ratio {
  claim result.top > 0

  Ratio { top: design.steam_flow.units * total_heat(design), bottom: 10 * salt_heat(design) }
}

// The flow as it's shown. It's rounded up, since any less salt would cool too far.
pub fn shown_flow(design: Design) -> Tenths {
  spec exact = salt_flow(design)
  claim (result.units - 1) * exact.bottom < 10 * exact.top <= result.units * exact.bottom

  salt_flow(design).rounded_up()
}

// The part of the salt that takes one branch.
fn salt_part(design: Design, branch: Branch) -> Ratio {
  claim 0 <= result.top <= result.bottom <= 54_000_000_000

  both = heat_in(design, :both_branches)
  if both == 0 {
    return Ratio { top: if branch == :superheater { 1 } else { 0 }, bottom: 1 }
  }

  Ratio { top: branch_heat(design, branch), bottom: both }
}

// One branch's flow as it's shown, which is rounded up as the whole is.
pub fn branch_flow(design: Design, branch: Branch) -> Tenths {
  claim (result.units - 1) * salt_flow(design).bottom * salt_part(design, branch).bottom
    < 10 * salt_flow(design).top * salt_part(design, branch).top
    <= result.units * salt_flow(design).bottom * salt_part(design, branch).bottom

  (flow, part) = (salt_flow(design), salt_part(design, branch))
  (top, bottom) = (10 * i128(flow.top) * part.top, i128(flow.bottom) * part.bottom)
  Tenths.units(Int((top + bottom - 1) / bottom))
}

// How long the hot tank lasts with no sun to refill it.
pub fn tank_hours(design: Design) -> Ratio {
  // In that many hours, the flow carries off exactly the kilograms that the tank held.
  claim 3600 * result.top * salt_flow(design).top
    == 1000 * design.hot_tank * result.bottom * salt_flow(design).bottom

  // A tonne lasts 25/9 of an hour at 0.1 kg/s.
  Ratio { top: 25 * design.hot_tank * salt_heat(design), bottom: 9 * salt_flow(design).top }
}

// The hours as they're shown, which never promise time that the tank doesn't have.
pub fn shown_hours(design: Design) -> Tenths {
  spec exact = tank_hours(design)
  claim result.units * exact.bottom <= 10 * exact.top < (result.units + 1) * exact.bottom

  tank_hours(design).rounded_down()
}

// Between any two corners, and so in each exchanger and in all three, the salt's flow × capacity ×
// fall in temperature equals the water's flow × heat gained. The fractions are multiplied out.
pub proof fn heat_is_conserved(design: Design, from: Corner, to: Corner) {
  spec flow = salt_flow(design)
  spec fall = salt_at(design, to).top - salt_at(design, from).top
  spec gained = heat_up_to(design, to) - heat_up_to(design, from)
  claim salt_at(design, from).bottom == salt_at(design, to).bottom
  claim 10_000 * flow.top * design.salt_capacity.units * fall
    == design.steam_flow.units * gained * flow.bottom * salt_at(design, to).bottom
}

// The same holds in each branch, with its part of the salt. That salt falls from Salt in to the
// temperature at which it enters the boiler, so both branches leave at that one.
pub proof fn each_branch_conserves_heat(design: Design, branch: Branch) {
  spec flow = salt_flow(design)
  spec part = salt_part(design, branch)
  spec fall = salt_at(design, :hot_end).top - salt_at(design, :boiling_ends).top
  claim 10_000 * flow.top * part.top * design.salt_capacity.units * fall
    == design.steam_flow.units * branch_heat(design, branch) * flow.bottom * part.bottom
      * salt_at(design, :hot_end).bottom

  // The whole flow gives the heat of both, and the branch has its part of each.
  heat_is_conserved(design, :boiling_ends, :hot_end)
  prove part.top * heat_in(design, :both_branches) == part.bottom * branch_heat(design, branch)
}

// All of the salt takes one branch or the other. An idle one gets none, unless both are idle, when
// the superheater gets it all.
pub proof fn salt_divides(design: Design) {
  spec first = salt_part(design, :superheater)
  spec second = salt_part(design, :reheater)
  claim first.bottom == second.bottom and first.top + second.top == first.bottom
  claim (second.top == 0) == (branch_heat(design, :reheater) == 0)
  claim (first.top == 0) == (branch_heat(design, :superheater) == 0 and second.top > 0)

  // Rounding each up adds no more than a tenth to the flow that's shown.
  spec both = branch_flow(design, :superheater).units + branch_flow(design, :reheater).units
  claim shown_flow(design).units <= both <= shown_flow(design).units + 1
}

// The page gives `duty` both as what the water gains and as what the salt loses. Here each side is
// worked out from the entered numbers, as the page's working writes it.
pub proof fn duty_is_gained_and_lost(design: Design) {
  // A capacity is counted in thousandths and a temperature in tenths, and a megawatt is 1,000 kJ/s.
  spec per_megawatt = 1000 * 10 * 1000
  spec heat = duty(design)

  spec warming = design.water_capacity.units * (design.boiling_point.units - design.water_in.units)
  spec boiling = 1000 * design.latent_heat.units
  spec superheating =
    design.steam_capacity.units * (design.steam_out.units - design.boiling_point.units)
  spec reheating = match design.reheat {
    some(it) => it.part * it.capacity.units * (it.outlet.units - it.inlet.units)
    none => 0
  }

  // The reheated part is in percent.
  claim 100 * 10 * per_megawatt * heat.top
    == design.steam_flow.units * (100 * (warming + boiling + superheating) + reheating)
      * heat.bottom

  spec flow = salt_flow(design)
  spec cooling = design.salt_capacity.units * (design.salt_in.units - design.salt_out.units)
  claim per_megawatt * heat.top * flow.bottom == flow.top * cooling * heat.bottom
}

// The water's curve runs from one entered end to the other, and each exchanger's stretch of it
// accounts for just that exchanger's heat. The balance and the pinch both take this for granted.
pub proof fn water_follows_its_heat(design: Design, exchanger: Exchanger) {
  spec gained = heat_up_to(design, exchanger.outlet) - heat_up_to(design, exchanger.inlet)
  spec rise = water_at(design, exchanger.outlet).units - water_at(design, exchanger.inlet).units
  claim water_at(design, :cold_end) == design.water_in
    and water_at(design, :hot_end) == design.steam_out
  claim gained == heat_in(design, exchanger)
  claim match exchanger {
    :preheater => gained == 100 * design.water_capacity.units * rise
    :boiler => rise == 0 and water_at(design, exchanger.inlet) == design.boiling_point
    :both_branches =>
      gained == 100 * design.steam_capacity.units * rise + branch_heat(design, :reheater)
  }
}

// The reheat's line runs between its entered ends, across the whole of the last stretch. So its
// inlet faces the salt that enters the boiler, and its outlet faces Salt in.
pub proof fn reheat_spans_the_last_stretch(design: Design) {
  claim if design.reheat is some(reheat) {
    water_at(design, :reheater_inlet) == reheat.inlet
      and water_at(design, :reheater_outlet) == reheat.outlet
  }

  claim salt_at(design, :reheater_inlet) == salt_at(design, Exchanger.boiler.outlet)
  claim salt_at(design, :reheater_outlet) == salt_at(design, :hot_end)
}
