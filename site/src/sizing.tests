import ./samples { plain, reheated }

test "the size is each duty over its log-mean gap" {
  // 40 / 72.135 + 120 / 108.202 + 40 / 137.757
  expect conductance(plain)?.to_fixed(3) == "1.954"
}

test "the superheater and the reheater are each sized by their own gaps" {
  // 40 / 65.481 + 120 / 86.562 + 40 / 121.662 + 50 / 86.682
  expect conductance(reheated)?.to_fixed(3) == "2.903"
}

test "parallel curves have the mean of their one gap" { expect log_mean(20.0, 20.0) == 20.0 }

test "gaps that are nearly equal still get their log-mean, whichever is the larger" {
  expect log_mean(20.0, 20.1).to_fixed(3) == "20.050"
    and log_mean(20.1, 20.0).to_fixed(3) == "20.050"
}

test "no size is enough for curves that touch or cross" {
  expect conductance(Design { ..plain, salt_out: 237.5 }) is none
  expect conductance(Design { ..plain, salt_out: 225 }) is none
}

test "a size is always a positive number" (design: Design) {
  if conductance(design) is some(size) { expect size > 0.0 and size.is_finite() }
}
