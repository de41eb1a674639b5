test "a drag of any length leaves every end on the graph" (start: Design, y: i16) {
  grip = each(Grip.salt_line, :end(:salt_in), :end(:salt_out), :end(:water_in), :end(:steam_out))
  var drag = Drag { grip, pointer: 1, start, start_y: 0.0 }
  drag.move_to(F64(y), 400.0)
  moved = drag.design()
  for end in [moved.salt_in, moved.salt_out, moved.water_in, moved.steam_out] {
    expect 0.0 <= drag.axis().y(F64(end)) <= 100.0
  }
}
