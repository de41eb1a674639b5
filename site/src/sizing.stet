// What a narrow pinch costs. The closer the curves, the larger an exchanger has to be.
import ./design { Design }
import ./heat { Branch, Corner, Exchanger, branch_heat, duty, heat_in, total_heat }
import ./pinch { gap_at, pinch_corner }

// The exchangers' total UA, in MW/K. It's none if the curves touch, when no size is enough.
pub fn conductance(design: Design) -> F64? {
  if gap_at(design, pinch_corner(design)).top <= 0 { return none }

  // The two branches have different gaps, so each is sized by itself.
  [Exchanger.preheater, :boiler].sum(
    it => conductance_of(design, heat_in(design, it), it.inlet, it.outlet)
  ) + Branch.all.sum(it => conductance_of(design, branch_heat(design, it), it.inlet, it.outlet))
}

fn conductance_of(design: Design, heat: Int, inlet: Corner, outlet: Corner) -> F64 {
  share = F64(heat) / F64(total_heat(design))
  inlet_gap = gap_at(design, inlet).to_float()
  outlet_gap = gap_at(design, outlet).to_float()
  duty(design).to_float() * share / log_mean(inlet_gap, outlet_gap)
}

fn log_mean(a: F64, b: F64) -> F64 {
  // For parallel curves, the usual formula would be 0 / 0.
  if (a - b).abs() < 1e-6 * a { a } else { (a - b) / (a / b).ln() }
}
