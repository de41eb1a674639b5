import ./design { Celsius, Reheat }
import ./model { Model, is_rounded_down }
import ./samples { plain, plain_reheat, reheated }

fn found(design: Design) -> (Corner, Tenths) { (pinch_corner(design), pinch(design)) }

test "the pinch is usually where boiling starts, but can be at either end" {
  expect found(plain) == (:boiling_starts, 50)
  expect found(Design { ..plain, steam_out: 545 }) == (:hot_end, 5)
  expect found(Design { ..plain, water_in: 290, water_capacity: 30 }) == (:cold_end, 10)
}

test "a tie goes to the colder corner" {
  expect found(Design { ..plain, steam_out: 500, steam_capacity: 2 }) == (:boiling_starts, 50)
}

test "curves that cross have a negative pinch, even if both ends are clear" {
  expect found(Design { ..plain, salt_out: 225 }) == (:boiling_starts, -10)
}

fn idle_at(celsius: Celsius) -> Reheat {
  Reheat { ..plain_reheat, inlet: celsius, outlet: celsius }
}

test "the pinch can be at either end of the reheater, even an idle one" {
  expect found(reheated) == (:reheater_outlet, 30)
  expect found(Design { ..plain, reheat: idle_at(480) }) == (:reheater_inlet, 20)
  expect found(Design { ..plain, reheat: idle_at(510) }) == (:reheater_inlet, -10)
}

test "in a tie the water's corners come first, and then the reheater's inlet" {
  expect found(Design { ..plain, reheat: idle_at(450) }) == (:boiling_starts, 50)
  expect found(Design { ..reheated, steam_out: 520 }) == (:hot_end, 30)
  expect found(Design { ..plain, steam_out: 300, reheat: idle_at(540) }) == (:reheater_inlet, 10)
}

test "any design's pinch agrees with the model" (design: Design) {
  expect is_rounded_down(pinch(design), Model(design).pinch)
}
