// What a narrow pinch costs. The closer the curves, the larger an exchanger has to be.
import ./design { Design }
import ./heat { Exchanger, duty, heat_in, total_heat }
import ./pinch { gap_at, pinch_corner }

// The three exchangers' total UA, in MW/K. It's none if the curves touch, when no size is enough.
pub fn conductance(design: Design) -> F64? {
  if gap_at(design, pinch_corner(design)).top <= 0 { return none }
  Exchanger.all.sum(exchanger => conductance_of(design, exchanger))
}

fn conductance_of(design: Design, exchanger: Exchanger) -> F64 {
  share = F64(heat_in(design, exchanger)) / F64(total_heat(design))
  inlet_gap = gap_at(design, exchanger.inlet).to_float()
  outlet_gap = gap_at(design, exchanger.outlet).to_float()
  duty(design).to_float() * share / log_mean(inlet_gap, outlet_gap)
}

fn log_mean(a: F64, b: F64) -> F64 {
  // For parallel curves, the usual formula would be 0 / 0.
  if (a - b).abs() < 1e-6 * a { a } else { (a - b) / (a / b).ln() }
}
