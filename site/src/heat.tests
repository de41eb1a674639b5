import ./model { Model, is_nearest, is_rounded_down, is_rounded_up }
import ./samples { plain }

test "a design that's worked out by hand" {
  expect duty(plain).rounded() == 200
  expect salt_flow(plain).rounded() == 500
  expect tank_hours(plain).rounded() == 5
  expect Corner.all.map(corner => salt_at(plain, corner).rounded()) == [300, 350, 500, 550]
}

test "water that comes and goes at its boiling point takes only its latent heat" {
  expect duty(Design { ..plain, water_in: 300, steam_out: 300 }).rounded() == 120
}

test "an empty tank lasts no time" {
  expect tank_hours(Design { ..plain, hot_tank: 0 }).rounded() == 0
}

test "any design's figures agree with the model, and so are in the right units" (design: Design) {
  exact = Model(design)
  expect is_nearest(duty(design).rounded(), exact.duty)
  expect is_rounded_up(shown_flow(design), exact.flow)
  expect is_rounded_down(shown_hours(design), exact.hours)
  for i, corner in Corner.all {
    expect is_nearest(salt_at(design, corner).rounded(), exact.salt[i])
  }
}
