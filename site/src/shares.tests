import ./design { Reheat }
import ./model { Model, is_within }
import ./samples { plain, plain_reheat, reheated }

fn percents(design: Design) -> List<Tenths> { Exchanger.all.map(it => percent(design, it)) }

test "each exchanger gets its own share" {
  expect percents(Design { ..plain, water_in: 250, steam_out: 540 }) == [10, 60, 30]
}

test "three thirds still make a hundred" {
  expect percents(Design { ..plain, latent_heat: 400 }) == [33.4, 33.3, 33.3]
}

test "an exchanger with nothing to do gets nothing" {
  expect percents(Design { ..plain, water_in: 300, steam_out: 300 }) == [0, 100, 0]
}

test "any design's shares make a hundred, by the largest remainders" (design: Design) {
  expect percents(design).sum(it => it.units) == 1000
  expect Tenths(100).split_by_weights(Exchanger.all.map(it => heat_in(design, it)))
    == percents(design)
}

test "an exchanger's megawatts aren't moved off a tenth that's exact" {
  // The three take 8.04, exactly 120.6 and 2.5125 MW, which make 131.1525.
  design = Design { ..plain, water_in: 280, steam_out: 310, steam_flow: 100.5 }
  expect Exchanger.all.map(it => megawatts(design, it)) == [8.1, 120.6, 2.5]
}

fn branches(design: Design) -> List<Tenths> { Branch.all.map(it => branch_megawatts(design, it)) }

test "the third share holds both branches" {
  expect percents(reheated) == [16, 48, 36] and branches(reheated) == [40, 50]
}

test "branches that would each round the same way still add up, and a tie goes to the superheater" {
  // Each takes 40.04 MW, and the other two exchangers take 40.04 and 120.12.
  design = Design { ..plain, steam_flow: 100.1, reheat: Reheat { ..plain_reheat, inlet: 320 } }
  expect megawatts(design, :both_branches) == 80.1 and branches(design) == [40.1, 40]
}

test "any design's branches add up, and agree with the model" (design: Design) {
  expect branches(design).sum(it => it.units) == megawatts(design, :both_branches).units
  for i, exact in Model(design).branch_megawatts {
    expect is_within(branches(design)[i], exact, 0.1) and (exact > 0.0 or branches(design)[i] == 0)
  }
}
