import ./samples { plain }

test "a pinch that just meets its minimum is accepted" {
  expect is_accepted(Design { ..plain, salt_out: 250 })
  expect not is_accepted(Design { ..plain, salt_out: 249.9 })
}

test "a pinch of 9.98 K is rejected, and doesn't read as 10.0" {
  design = Design { ..plain, salt_in: 549.9, salt_out: 250 }
  expect pinch(design) == 9.9 and not is_accepted(design)
}

test "the salt may reach its minimum, but not fall below it" {
  expect is_accepted(Design { ..plain, salt_minimum: 300 })
  expect not is_accepted(Design { ..plain, salt_minimum: 300.1 })
}
