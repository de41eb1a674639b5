import ./samples { plain }

fn percents(design: Design) -> List<Tenths> { Exchanger.all.map(it => percent(design, it)) }

test "each exchanger gets its own share" {
  expect percents(Design { ..plain, water_in: 250, steam_out: 540 }) == [10, 60, 30]
}

test "three thirds still make a hundred" {
  expect percents(Design { ..plain, latent_heat: 400 }) == [33.4, 33.3, 33.3]
}

test "an exchanger with nothing to do gets nothing" {
  expect percents(Design { ..plain, water_in: 300, steam_out: 300 }) == [0, 100, 0]
}

test "any design's shares make a hundred, by the largest remainders" (design: Design) {
  expect percents(design).sum(it => it.units) == 1000
  expect Tenths(100).split_by_weights(Exchanger.all.map(it => heat_in(design, it)))
    == percents(design)
}

test "an exchanger's megawatts aren't moved off a tenth that's exact" {
  // The three take 8.04, exactly 120.6 and 2.5125 MW, which make 131.1525.
  design = Design { ..plain, water_in: 280, steam_out: 310, steam_flow: 100.5 }
  expect Exchanger.all.map(it => megawatts(design, it)) == [8.1, 120.6, 2.5]
}
