// Each exchanger's part of the heat, rounded so that the parts that are shown add up to the whole.
import ./design { Design, Tenths }
import ./heat { Branch, Exchanger, branch_heat, duty, heat_in, total_heat }

must not panic

// In the units of a steam flow times a heat.
const tenth_of_a_megawatt = 1_000_000_000

// The exchanger's share of the heat, in percent.
pub fn percent(design: Design, exchanger: Exchanger) -> Tenths {
  // It's less than a tenth of a percentage point from the exact share.
  spec error = result.units * total_heat(design) - 1000 * heat_in(design, exchanger)
  claim -total_heat(design) < error < total_heat(design)

  share_of(heats_times(1000, design), total_heat(design), exchanger)
}

pub fn megawatts(design: Design, exchanger: Exchanger) -> Tenths {
  // It's less than 0.1 MW from the steam's flow × the heat that it gains there. Both sides are in
  // ten-thousandths of a watt.
  spec exact = design.steam_flow.units * heat_in(design, exchanger)
  claim -1_000_000_000 < 1_000_000_000 * result.units - exact < 1_000_000_000

  // No exchanger seems to cool the water, and an idle one isn't handed a leftover tenth.
  claim result >= 0 and (result == 0 or heat_in(design, exchanger) > 0)

  share_of(heats_times(design.steam_flow.units, design), tenth_of_a_megawatt, exchanger)
}

// One branch's part of the third exchanger's megawatts. Both are rounded down, and a tenth that's
// left over goes to the one that lost more, or in a tie to the superheater.
pub fn branch_megawatts(design: Design, branch: Branch) -> Tenths {
  spec exact = design.steam_flow.units * branch_heat(design, branch)
  claim -1_000_000_000 < 1_000_000_000 * result.units - exact < 1_000_000_000
  claim result >= 0 and (result == 0 or branch_heat(design, branch) > 0)

  other_branch: Branch = if branch == :superheater { :reheater } else { :superheater }
  own = design.steam_flow.units * branch_heat(design, branch)
  other = design.steam_flow.units * branch_heat(design, other_branch)
  left_over = megawatts(design, :both_branches).units
    - own / tenth_of_a_megawatt
    - other / tenth_of_a_megawatt
  (loss, other_loss) = (own % tenth_of_a_megawatt, other % tenth_of_a_megawatt)
  is_first = loss > other_loss or (loss == other_loss and branch == :superheater)
  gets_one = left_over == 2 or (left_over == 1 and is_first)
  Tenths.units(own / tenth_of_a_megawatt + if gets_one { 1 } else { 0 })
}

fn heats_times(factor: Int, design: Design) -> [Size; 3] {
  require 0 <= factor <= 20_000

  [
    factor * heat_in(design, :preheater),
    factor * heat_in(design, :boiler),
    factor * heat_in(design, :both_branches),
  ]
}

// An exchanger's exact part, in tenths, is its top over `bottom`. All three are rounded down. The
// tenths that their rounded total has left go to those that lost the most, and in a tie to the
// colder.
fn share_of(tops: [Size; 3], bottom: Size, exchanger: Exchanger) -> Tenths {
  require bottom > 0
  claim -bottom < result.units * bottom - tops[Int(exchanger)] < bottom

  at = Int(exchanger)
  losses = [tops[0] % bottom, tops[1] % bottom, tops[2] % bottom]
  left_over = (2 * (losses[0] + losses[1] + losses[2]) + bottom) / (2 * bottom)
  ahead = losses[..at].count(it => it >= losses[at]) + losses[at..].count(it => it > losses[at])
  Tenths.units(tops[at] / bottom + if ahead < left_over { 1 } else { 0 })
}

pub proof fn shares_add_up(design: Design) {
  claim percent(design, :preheater) + percent(design, :boiler) + percent(design, :both_branches)
    == 100
  claim megawatts(design, :preheater)
      + megawatts(design, :boiler)
      + megawatts(design, :both_branches)
    == duty(design).rounded()

  parts_make_whole(heats_times(1000, design), total_heat(design))
}

pub proof fn branches_add_up(design: Design) {
  claim branch_megawatts(design, :superheater) + branch_megawatts(design, :reheater)
    == megawatts(design, :both_branches)
}

proof fn parts_make_whole(tops: [Size; 3], bottom: Size) {
  require bottom > 0 and tops[0] + tops[1] + tops[2] == 1000 * bottom
  claim share_of(tops, bottom, :preheater)
      + share_of(tops, bottom, :boiler)
      + share_of(tops, bottom, :both_branches)
    == 100

  spec lost = tops[0] % bottom + tops[1] % bottom + tops[2] % bottom
  spec short = 1000 - tops[0] / bottom - tops[1] / bottom - tops[2] / bottom

  // Rounding down loses a whole number of tenths, and just that many are handed back.
  prove lost == short * bottom
  prove 0 <= short <= 2
  prove (2 * lost + bottom) / (2 * bottom) == short
}
