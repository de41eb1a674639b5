import ./design { Reheat }
import ./model { Model, is_nearest, is_rounded_down, is_rounded_up }
import ./samples { plain, plain_reheat, reheated }

test "a design that's worked out by hand" {
  expect duty(plain).rounded() == 200
  expect salt_flow(plain).rounded() == 500
  expect tank_hours(plain).rounded() == 5
  expect water_corners.map(corner => salt_at(plain, corner).rounded()) == [300, 350, 500, 550]
}

test "a design with reheat that's worked out by hand" {
  expect duty(reheated).rounded() == 250
    and shown_flow(reheated) == 625
    and shown_hours(reheated) == 4
  expect [Corner.boiling_starts, :boiling_ends].map(it => salt_at(reheated, it).rounded())
    == [340, 460]
  expect branch_flows(reheated) == [277.8, 347.3]
}

fn branch_flows(design: Design) -> List<Tenths> { Branch.all.map(it => branch_flow(design, it)) }

test "an idle branch gets no salt, unless both are idle" {
  idle = Reheat { ..plain_reheat, inlet: 520 }
  expect branch_flows(Design { ..reheated, steam_out: 300 }) == [0, 525]
  expect branch_flows(Design { ..plain, reheat: idle }) == [500, 0]
  expect branch_flows(Design { ..plain, steam_out: 300, reheat: idle }) == [400, 0]
}

test "water that comes and goes at its boiling point takes only its latent heat" {
  expect duty(Design { ..plain, water_in: 300, steam_out: 300 }).rounded() == 120
}

test "an empty tank lasts no time" {
  expect tank_hours(Design { ..plain, hot_tank: 0 }).rounded() == 0
}

test "any design's figures agree with the model, and so are in the right units" (design: Design) {
  exact = Model(design)
  expect is_nearest(duty(design).rounded(), exact.duty)
  expect is_rounded_up(shown_flow(design), exact.flow)
  expect is_rounded_down(shown_hours(design), exact.hours)
  for i, flow in branch_flows(design) { expect is_rounded_up(flow, exact.branch_flows[i]) }
  for i, corner in water_corners {
    expect is_nearest(salt_at(design, corner).rounded(), exact.salt[i])
  }
}
