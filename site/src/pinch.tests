import ./samples { plain }

fn found(design: Design) -> (Corner, Tenths) { (pinch_corner(design), pinch(design)) }

test "the pinch is usually where boiling starts, but can be at either end" {
  expect found(plain) == (:boiling_starts, 50)
  expect found(Design { ..plain, steam_out: 545 }) == (:hot_end, 5)
  expect found(Design { ..plain, water_in: 290, water_capacity: 30 }) == (:cold_end, 10)
}

test "a tie goes to the colder corner" {
  expect found(Design { ..plain, steam_out: 500, steam_capacity: 2 }) == (:boiling_starts, 50)
}

test "curves that cross have a negative pinch, even if both ends are clear" {
  expect found(Design { ..plain, salt_out: 225 }) == (:boiling_starts, -10)
}
