// Without reheat, every figure and verdict is as it was before the page had any. The totals here
// came from that page, so a tenth's change in any one design shows.
import random
import ./design { Design, Tenths, Thousandths }
import ./heat { Corner, Exchanger, duty, salt_at, shown_flow, shown_hours }
import ./least_flow { with_least_flow }
import ./night
import ./pinch { pinch, pinch_corner }
import ./shares { megawatts, percent }
import ./sizing { conductance }
import ./verdict { is_accepted }

fn figures_of(design: Design) -> List<Int> {
  var tenths: List<Tenths> = [
    shown_flow(design),
    shown_hours(design),
    pinch(design),
    duty(design).rounded(),
    salt_at(design, :boiling_starts).rounded_down(),
    salt_at(design, :boiling_ends).rounded_down(),
    with_least_flow(design)?.salt_out else 0,
  ]
  for it in Exchanger.all { tenths.extend([percent(design, it), megawatts(design, it)]) }
  tenths.map(it => it.units) + [
    Int(pinch_corner(design)),
    if is_accepted(design) { 1 } else { 0 },
    night.salt_left(design, 200),
    (100.0 * (conductance(design) else 0.0)).round().to_int() else panic("not a size"),
  ]
}

test "two thousand designs without reheat have the figures that they had" {
  var rng = random.new(1), totals = List.filled(17, 0)
  for _ in 0..2000 {
    boiling_point = Tenths.units(2000 + rng.below(1700))
    design = Design {
      salt_in: Tenths.units(4500 + rng.below(2000)),
      salt_out: Tenths.units(2000 + rng.below(2400)),
      salt_capacity: Thousandths.units(1000 + rng.below(1000)),
      salt_minimum: Tenths.units(rng.below(3000)),
      hot_tank: rng.below(50_000),
      water_in: boiling_point - Tenths.units(rng.below(1500)),
      boiling_point,
      steam_out: boiling_point + Tenths.units(rng.below(2500)),
      water_capacity: Thousandths.units(4000 + rng.below(4000)),
      latent_heat: Tenths.units(5000 + rng.below(15_000)),
      steam_capacity: Thousandths.units(2000 + rng.below(3000)),
      steam_flow: Tenths.units(1 + rng.below(3000)),
      minimum_pinch: Tenths.units(1 + rng.below(300)),
    }

    for i, figure in figures_of(design) { totals[i] += figure }
  }

  expect totals == [
    25239207, 647320, 1277104, 6387359, 7367503, 10050368, 4277068, 424364, 1350723, 1169543,
    3735022, 406093, 1301614, 2750, 1377, 35849413, 422515,
  ]
}
