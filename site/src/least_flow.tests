import random
import ./design { Reheat }
import ./samples { plain, plain_reheat, reheated }

fn outlet(design: Design) -> Celsius? { with_least_flow(design)?.salt_out }

test "the pinch sets the least flow" {
  expect outlet(plain) == 250
  expect outlet(Design { ..plain, water_in: 290, water_capacity: 30, salt_out: 400 }) == 300
}

test "an outlet that falls between two tenths is rounded to the safe side" {
  expect outlet(Design { ..plain, salt_in: 549.9 }) == 250.1
}

test "the salt's minimum sets the least flow if it's reached first" {
  expect outlet(Design { ..plain, salt_minimum: 270 }) == 270
}

test "a rejected design is mended by more flow" {
  expect outlet(Design { ..plain, salt_out: 100 }) == 250
}

test "no flow is enough if the salt arrives too cool" {
  expect outlet(Design { ..plain, salt_in: 469.9 }) is none
  expect outlet(Design { ..plain, salt_minimum: 550 }) is none
}

test "the reheater's inlet can set the least flow, and its outlet can rule out any" {
  // The salt has a fifth of its fall behind it by there, and mustn't be below 495 °C.
  idle = Reheat { ..plain_reheat, inlet: 485, outlet: 485 }
  expect outlet(Design { ..plain, reheat: idle }) == 275
  expect outlet(Design { ..reheated, salt_in: 530 }) is not none
  expect outlet(Design { ..reheated, salt_in: 529.9 }) is none
}

test "with reheat, the least flow is the coldest outlet that a search finds accepted" {
  var rng = random.new(1), found = 0
  for _ in 0..60 {
    inlet = Tenths.units(4000 + rng.below(1400))
    reheat = Reheat {
      ..plain_reheat,
      inlet,
      outlet: inlet + Tenths.units(rng.below(2) * rng.below(600)),
    }

    design = Design { ..plain, steam_out: if rng.below(3) == 0 { 300 } else { 460 }, reheat }
    outlets = List.filled_by(5500, units => Tenths.units(units))
    expect outlet(design)
      == outlets.first_where(salt_out => is_accepted(Design { ..design, salt_out }))
    if outlet(design) is not none { found += 1 }
  }

  expect 30 <= found < 60
}
