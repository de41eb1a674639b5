import ./samples { plain }

fn percents(design: Design) -> List<Tenths> { Exchanger.all.map(it => percent(design, it)) }

test "each exchanger gets its own share" {
  expect percents(Design { ..plain, water_in: 250, steam_out: 540 }) == [10, 60, 30]
}

test "three thirds still make a hundred" {
  expect percents(Design { ..plain, latent_heat: 400 }) == [33.4, 33.3, 33.3]
}

test "an exchanger with nothing to do gets nothing" {
  expect percents(Design { ..plain, water_in: 300, steam_out: 300 }) == [0, 100, 0]
}

// The proofs don't cover a panic in the library's split, so this runs it on designs of every size.
test "any design's shares make a hundred" (design: Design) {
  expect percents(design).sum(it => it.units) == 1000
}
