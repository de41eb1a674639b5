// Each exchanger's part of the heat, rounded so that the parts that are shown add up to the whole.
import ./design { Design, Tenths }
import ./heat { Exchanger, duty, heat_in, total_heat }

must only panic explicitly

// The exchanger's share of the heat, in percent.
pub fn percent(design: Design, exchanger: Exchanger) -> Tenths {
  // It's less than a tenth of a percentage point from the exact share.
  spec error = result.units * total_heat(design) - 1000 * heat_in(design, exchanger)
  claim -total_heat(design) < error < total_heat(design)

  share_of(100, design, exchanger)
}

pub fn megawatts(design: Design, exchanger: Exchanger) -> Tenths {
  // It's less than 0.1 MW from the steam's flow × the heat that it gains there. Both sides are in
  // hundredths of a watt.
  spec exact = design.steam_flow.units * heat_in(design, exchanger)
  claim -10_000_000 < 10_000_000 * result.units - exact < 10_000_000

  // No exchanger seems to cool the water, and an idle one isn't handed a leftover tenth.
  claim result >= 0 and (result == 0 or heat_in(design, exchanger) > 0)

  whole = duty(design).rounded()
  share = share_of(whole, design, exchanger)
  proof errors_add_up(
    share.units,
    whole.units,
    design.steam_flow.units,
    heat_in(design, exchanger),
    total_heat(design),
  )
  share
}

proof fn errors_add_up(share: Int, whole: Int, flow: Int, heat: Int, total: Int) {
  require 0 <= heat <= total
  require -5_000_000 <= 10_000_000 * whole - flow * total <= 5_000_000
  require -total < share * total - whole * heat < total
  claim -15_000_000 < 10_000_000 * share - flow * heat < 15_000_000

  // An exchanger bears only its part of the error in the total.
  prove -5_000_000 * total <= (10_000_000 * whole - flow * total) * heat <= 5_000_000 * total
}

fn share_of(whole: Tenths, design: Design, exchanger: Exchanger) -> Tenths {
  heats = [heat_in(design, :preheater), heat_in(design, :boiler), heat_in(design, :superheater)]
  shares = whole.split_by_weights(heats) else panic("boiling always takes some heat")
  shares[Int(exchanger)]
}

pub proof fn shares_add_up(design: Design) {
  claim percent(design, :preheater) + percent(design, :boiler) + percent(design, :superheater)
    == 100
  claim megawatts(design, :preheater) + megawatts(design, :boiler) + megawatts(design, :superheater)
    == duty(design).rounded()
}
