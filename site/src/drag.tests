import ./samples { grips, plain, reheated }

// On a graph that has a pixel for each degree.
fn dragged(start: Design, grip: Grip, degrees: F64) -> Design {
  var drag = Drag { grip, pointer: 1, start, start_y: 100.0 }
  drag.move_to(100.0 - degrees, Axis.around(start).span())
  drag.design()
}

test "a ring lands on a whole degree" {
  expect dragged(Design { ..plain, steam_out: 460.4 }, :end(:steam_out), 6.7).steam_out == 467
  expect dragged(Design { ..plain, steam_out: 460.6 }, :end(:steam_out), -6.7).steam_out == 454
}

test "the salt's outlet snaps to the least flow from either side, and only from near it" {
  outlets = [-45.0, -46.0, -54.0, -55.0].map(it => dragged(plain, :end(:salt_out), it).salt_out)
  expect outlets == [255, 250, 250, 245]
}

test "the salt's ends stop short of each other" {
  expect dragged(plain, :end(:salt_out), 400.0).salt_out == 549.9
  expect dragged(plain, :end(:salt_in), -400.0).salt_in == 300.1
}

test "each of the reheat's ends stops at the other, and not at the boiling point" {
  expect dragged(reheated, :end(:reheat_in), 400.0).reheat?.inlet == 520
  expect dragged(reheated, :end(:reheat_out), -400.0).reheat?.outlet == 270
}

test "the salt's line stops when an end reaches 0 or 900 °C" {
  expect dragged(plain, :salt_line, -400.0) == Design { ..plain, salt_in: 250, salt_out: 0 }
  expect dragged(plain, :salt_line, 400.0) == Design { ..plain, salt_in: 900, salt_out: 650 }
}

test "a drag of any length leaves every end on the graph" (start: Design, y: i16) {
  grip = grips[each(0..grips.size)]
  var drag = Drag { grip, pointer: 1, start, start_y: 0.0 }
  drag.move_to(F64(y), 400.0)
  moved = drag.design()
  var ends: List<Tenths> = [moved.salt_in, moved.salt_out, moved.water_in, moved.steam_out]
  if moved.reheat is some(reheat) { ends.extend([reheat.inlet, reheat.outlet]) }
  for end in ends { expect 0.0 <= drag.axis().y(F64(end)) <= 100.0 }
}
