import ./samples { plain }

fn outlet(design: Design) -> Celsius? { with_least_flow(design)?.salt_out }

test "the pinch sets the least flow" {
  expect outlet(plain) == 250
  expect outlet(Design { ..plain, water_in: 290, water_capacity: 30, salt_out: 400 }) == 300
}

test "an outlet that falls between two tenths is rounded to the safe side" {
  expect outlet(Design { ..plain, salt_in: 549.9 }) == 250.1
}

test "the salt's minimum sets the least flow if it's reached first" {
  expect outlet(Design { ..plain, salt_minimum: 270 }) == 270
}

test "a rejected design is mended by more flow" {
  expect outlet(Design { ..plain, salt_out: 100 }) == 250
}

test "no flow is enough if the salt arrives too cool" {
  expect outlet(Design { ..plain, salt_in: 469.9 }) is none
  expect outlet(Design { ..plain, salt_minimum: 550 }) is none
}
