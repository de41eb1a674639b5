// Each exchanger's part of the heat, rounded so that the parts that are shown add up to the whole.
import ./design { Design, Tenths }
import ./heat { Exchanger, duty, heat_in, total_heat }

must only panic explicitly

// The exchanger's share of the heat, in percent.
pub fn percent(design: Design, exchanger: Exchanger) -> Tenths {
  // It's less than a tenth of a percentage point from the exact share.
  spec error = result.units * total_heat(design) - 1000 * heat_in(design, exchanger)
  claim -total_heat(design) < error < total_heat(design)

  share_of(100, design, exchanger)
}

pub fn megawatts(design: Design, exchanger: Exchanger) -> Tenths {
  share_of(duty(design).rounded(), design, exchanger)
}

fn share_of(whole: Tenths, design: Design, exchanger: Exchanger) -> Tenths {
  heats = [heat_in(design, :preheater), heat_in(design, :boiler), heat_in(design, :superheater)]
  shares = whole.split_by_weights(heats) else panic("boiling always takes some heat")
  shares[Int(exchanger)]
}

pub proof fn shares_add_up(design: Design) {
  claim percent(design, :preheater) + percent(design, :boiler) + percent(design, :superheater)
    == 100
  claim megawatts(design, :preheater) + megawatts(design, :boiler) + megawatts(design, :superheater)
    == duty(design).rounded()
}
