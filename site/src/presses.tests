// A press counts if it's let go where it began, and not if it slides off.
import test_tabs { BoundingBox, BrowserTab, css }
import ./steps { cautions_shown, open_doubted }

with test_tabs

fn point_off_middle(tab: BrowserTab, box: BoundingBox, right: F64, down: F64) {
  page = tab.bounding_box(css(".page"))
  (x, y) = (box.x + box.width / 2.0 - page.x, box.y + box.height / 2.0 - page.y)
  tab.point_at(css(".page"), x + right, y + down)
}

// Presses the mouse in the box's middle, and lets go this far from there.
fn slide(tab: BrowserTab, box: BoundingBox, right: F64, down: F64) {
  point_off_middle(tab, box, 0.0, 0.0)
  tab.pointer_down()
  point_off_middle(tab, box, right, down)
  tab.pointer_up()
}

test "sliding off doesn't confirm the capacities or tick Reheat, and a click after typing lands" {
  set_time_limit(120s)
  tab = open_doubted()
  for down in [60.0, 200.0, -200.0] {
    slide(tab, tab.bounding_box("They're still right"), 0.0, down)
    expect cautions_shown(tab).size == 2
  }

  slide(tab, tab.bounding_box("Reheat"), 0.0, -60.0)
  expect not tab.is_checked("Reheat")
  tab.type("Water heat capacity", "5.5")
  tab.click("They're still right")
  expect tab.value("Water heat capacity") == "5.500" and cautions_shown(tab).is_empty()
}
