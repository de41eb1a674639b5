import ./examples { reheated_tower, tower }
import ./least_flow { with_least_flow }
import ./model { is_rounded_down, salt_out_at }
import ./samples { plain, reheated }
import ./verdict { is_accepted }

// The plain design's 200 MW cools 500 kg/s by 250 K, and the reheated one's 250 MW cools 625 kg/s.
test "the salt leaves where that much of it would, rounded down" {
  expect with_flow(plain, 6250) == Design { ..plain, salt_out: 350 }
  expect with_flow(reheated, 5000) == Design { ..reheated, salt_out: 237.5 }

  // This would leave at 341.667 °C.
  expect with_flow(plain, 6000).salt_out == 341.6
}

test "the salt may leave at just 0 °C, or cool by just 0.1 K" {
  cooler = Design { ..plain, salt_in: 500 }
  expect with_flow(cooler, 2500).salt_out == 0
  expect with_flow(cooler, each(2499, 1, 0, -2500, Int.min_value())) fails BadFlow.too_little
  expect with_flow(cooler, 12_500_000).salt_out == 499.9
  expect with_flow(cooler, each(12_500_001, Int.max_value())) fails BadFlow.too_much
}

test "the flow that's shown changes nothing, even if that much would cool by less than 0.1 K" {
  design = each(Design { ..tower, steam_flow: 1 }, Design { ..tower, salt_out: 564.9 })
  expect with_flow(design, shown_flow(design).units) == design
}

test "the least flow that's advised is accepted, and a tenth less isn't" {
  design = each(tower, reheated_tower, plain, reheated)
  least = shown_flow(with_least_flow(design) else panic("no flow is enough")).units
  expect is_accepted(with_flow(design, least)) and not is_accepted(with_flow(design, least - 1))
}

test "a flow is taken or refused as the model says" (design: Design, part: u8) {
  flow = shown_flow(design).units * (Int(part) + 1) / 64
  if flow == 0 or flow == shown_flow(design).units { return }
  exact = salt_out_at(design, F64(flow) / 10.0)
  hottest = F64(design.salt_in) - 0.1
  pumped = with_flow(design, flow) catch fault {
    expect if fault == :too_little { exact < 1e-8 } else { exact > hottest - 1e-8 }
    return
  }

  expect is_rounded_down(pumped.salt_out, exact) and exact < hottest + 1e-8
}
