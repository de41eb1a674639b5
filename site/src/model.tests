// The plant as a textbook would work it out, in floats and ordinary units. It calls none of the
// page's code, so that it can't share a slip with it.
import ./design { Design, Tenths }

pub data Model {
  // For each exchanger.
  megawatts: List<F64>,

  // For the superheater and the reheater.
  branch_megawatts: List<F64>,
  branch_flows: List<F64>,

  // In °C, at each end and kink.
  salt: List<F64>,
  duty: F64,
  flow: F64,
  hours: F64,
  pinch: F64,
}

pub fn Model.new(design: Design) -> Model {
  (cold, boils, hot) = (F64(design.water_in), F64(design.boiling_point), F64(design.steam_out))
  superheating = F64(design.steam_capacity) * (hot - boils)
  reheating = match design.reheat {
    some(it) => F64(it.part) / 100.0 * F64(it.capacity) * F64(it.outlet - it.inlet)
    none => 0.0
  }

  both = superheating + reheating
  kilowatts = [F64(design.water_capacity) * (boils - cold), F64(design.latent_heat), both].map(
    kilojoules => F64(design.steam_flow) * kilojoules
  )
  flow = kilowatts.sum() / (F64(design.salt_capacity) * F64(design.salt_in - design.salt_out))

  var salt: List<F64> = [F64(design.salt_out)]
  for i, heat in kilowatts {
    salt.push(salt[i] + heat / (flow * F64(design.salt_capacity)))
  }

  var pinch = min(min(salt[0] - cold, salt[1] - boils), min(salt[2] - boils, salt[3] - hot))
  if design.reheat is some(it) {
    pinch = min(pinch, min(salt[2] - F64(it.inlet), salt[3] - F64(it.outlet)))
  }

  Model {
    megawatts: kilowatts.map(heat => heat / 1000.0),
    branch_megawatts: [superheating, reheating].map(it => F64(design.steam_flow) * it / 1000.0),
    branch_flows: if both == 0.0 {
      [flow, 0.0]
    } else {
      [flow * superheating / both, flow * reheating / both]
    },
    duty: kilowatts.sum() / 1000.0,
    flow,
    hours: 1000.0 * F64(design.hot_tank) / flow / 3600.0,
    pinch,
    salt,
  }
}

// In °C, for a salt flow in kg/s.
pub fn salt_out_at(design: Design, flow: F64) -> F64 {
  F64(design.salt_in) - 1000.0 * Model(design).duty / (flow * F64(design.salt_capacity))
}

// A float that should be exactly on a boundary may be this far to either side of it.
fn slack(exact: F64) -> F64 { 1e-8 + 1e-11 * exact.abs() }

pub fn is_within(shown: Tenths, exact: F64, error: F64) -> Bool {
  (F64(shown) - exact).abs() < error + slack(exact)
}

pub fn is_nearest(shown: Tenths, exact: F64) -> Bool { is_within(shown, exact, 0.05) }

pub fn is_rounded_down(shown: Tenths, exact: F64) -> Bool { is_nearest(shown, exact - 0.05) }

pub fn is_rounded_up(shown: Tenths, exact: F64) -> Bool { is_nearest(shown, exact + 0.05) }
