import test_tabs { css }
import ./samples { reheated }
import ./steps { enter, figures, open_on, open_plain, pixel_at, point_at, pull }

with test_tabs

test "the figures follow a drag, which snaps to the least flow and can go past it" {
  tab = open_plain()
  pull(tab, 0.0, 300.0, 350.0)
  expect figures(tab) == ["625.0 kg/s", "4.0 h", "90.0 K", "200.0 MW"]
  point_at(tab, 0.0, 247.0)
  expect tab.value("Salt out") == "250.0" and tab.is_visible("Design accepted")
  point_at(tab, 0.0, 242.0)
  tab.pointer_up()
  point_at(tab, 0.0, 400.0)
  expect tab.value("Salt out") == "242.0" and tab.is_visible("Design rejected")
}

test "each handle moves its own end, and the water's stop at the boiling point" {
  tab = open_plain()
  pull(tab, 1.0, 460.0, 250.0)
  tab.pointer_up()
  pull(tab, 1.0, 550.0, 540.0)
  tab.pointer_up()
  pull(tab, 0.0, 200.0, 400.0)
  ends = ["Salt in", "Salt out", "Water in", "Steam out"].map(label => tab.value(label))
  expect ends == ["540.0", "300.0", "300.0", "300.0"]
}

test "dragging the salt's line moves both ends, and keeps the flow" {
  tab = open_plain()
  pull(tab, 0.5, 425.0, 395.0)
  expect tab.value("Salt in") == "520.0" and tab.value("Salt out") == "270.0"
  expect figures(tab) == ["500.0 kg/s", "5.0 h", "20.0 K", "200.0 MW"]
}

test "Escape cancels a drag, but not an entry that was being typed before it" {
  tab = open_plain()
  tab.type("Steam flow", "50")
  pull(tab, 0.0, 300.0, 350.0)
  tab.press("escape")
  point_at(tab, 0.0, 380.0)
  tab.pointer_up()
  expect tab.value("Salt out") == "300.0" and figures(tab)[0] == "250.0 kg/s"
}

test "a second finger doesn't disturb a drag, and an interrupted touch changes nothing" {
  tab = open_plain()
  graph = css("#handles")
  (left, outlet) = pixel_at(tab, 0.0, 300.0)
  (right, inlet) = pixel_at(tab, 1.0, 550.0)
  tab.finger_down(graph, left, outlet)
  tab.finger_move(graph, left, pixel_at(tab, 0.0, 350.0).1)
  tab.finger_down(graph, right, inlet, finger: 2)
  tab.finger_move(graph, right, inlet + 40.0, finger: 2)
  tab.finger_up(finger: 2)
  expect tab.value("Salt out") == "350.0" and tab.value("Salt in") == "550.0"
  tab.cancel_touch()
  expect tab.value("Salt out") == "300.0"
}

test "a click on a handle leaves its tenths alone" {
  tab = open_plain()
  enter(tab, "Salt out", "251.3")
  tab.click("Salt out handle")
  expect tab.value("Salt out") == "251.3"
}

test "the keys move a handle by a degree, a tenth or ten" {
  tab = open_plain()
  tab.press_in("Salt out handle", "down")
  tab.press("shift+up")
  tab.press("pagedown")
  expect tab.attribute("Salt out handle", "aria-valuetext") == "289.1 °C"
}

test "a finger can drag the salt's line" {
  tab = open_plain()
  (x, y) = pixel_at(tab, 0.5, 425.0)
  tab.finger_down(css("#handles"), x, y)
  tab.finger_move(css("#handles"), x, pixel_at(tab, 0.5, 465.0).1)
  tab.finger_up()
  expect tab.value("Salt out") == "340.0"
}

test "left and right move a handle too, but not as part of one of the browser's shortcuts" {
  tab = open_plain()
  for (key, water_in) in [("right", "201.0"), ("shift+left", "200.9"), ("ctrl+up", "200.9")] {
    tab.press_in("Water in handle", key)
    expect tab.value("Water in") == water_in
  }
}

test "the scale holds still during a drag, and fits the curves again after it" {
  tab = open_plain()
  pull(tab, 1.0, 550.0, 480.0)
  expect tab.value("Salt in") == "480.0" and tab.texts(css(".tick")).last() == "600 °C"
  tab.pointer_up()
  expect tab.texts(css(".tick")).last() == "500 °C"
}

test "the reheat's rings are dragged, stepped and undone like the others" {
  tab = open_on(reheated)

  // The ring moves along the graph as the reheater's heat changes, and the drag goes on.
  pull(tab, 0.64, 270.0, 395.0)
  expect tab.value("Reheat in") == "395.0" and figures(tab)[3] == "225.0 MW"
  point_at(tab, 0.64, 560.0)
  tab.pointer_up()
  expect tab.value("Reheat in") == "520.0" and tab.value("Reheat out") == "520.0"
  tab.press("ctrl+z")
  tab.press_in("Reheat out handle", "shift+down")
  expect tab.value("Reheat in") == "270.0" and tab.value("Reheat out") == "519.9"
  expect tab.attribute("Reheat out handle", "aria-valuemin") == "270"
  tab.click("Reheat")
  expect tab.count(css(".handle")) == 4
}
