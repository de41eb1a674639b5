// Typing in a field, and entering it or taking it back.
import json
import test_tabs { BrowserTab, css, open_tab }
import ./design { Design }
import ./examples { reheated_tower, tower }
import ./steps { cautions_shown, enter, figures, marked_fields, open_doubted, open_on, verdict }

with test_tabs

const water = "Water heat capacity"
const steam = "Steam heat capacity"

fn capacities(tab: BrowserTab) -> List<Text> { [tab.value(water), tab.value(steam)] }

test "giving up on a capacity, refused or not, doesn't confirm the old one" {
  tab = open_doubted()
  for (label, typed) in [(water, "5730"), (steam, "4490")] {
    enter(tab, label, typed)
    for key in ["backspace", "escape", "tab"] { tab.press(key) }
  }

  tab.type(water, "5.7")
  for key in ["escape", "tab"] { tab.press(key) }
  expect capacities(tab) == ["5.390", "3.680"] and cautions_shown(tab).size == 2
  tab.reload()
  expect capacities(tab) == ["5.390", "3.680"] and cautions_shown(tab).size == 2
  tab.type(water, "5.390")
  tab.press("tab")
  expect cautions_shown(tab).size == 1 and marked_fields(tab) == [steam]
}

test "a stray key that's deleted again doesn't confirm a capacity, but a retyped digit does" {
  tab = open_doubted()
  for key in ["end", "7", "backspace", "tab"] { tab.press_in(water, key) }
  expect capacities(tab) == ["5.390", "3.680"] and marked_fields(tab) == [water, steam]
  for key in ["end", "backspace", "0", "7", "backspace", "tab"] { tab.press_in(water, key) }
  expect capacities(tab) == ["5.390", "3.680"] and marked_fields(tab) == [steam]
}

test "after an entry, the keys undo the design at once, and its cautions come back" {
  tab = open_doubted()
  enter(tab, water, "5.730")
  enter(tab, steam, "4.490")
  expect verdict(tab)[0] == "Design rejected"
  expect figures(tab)[0] == "660.9 kg/s" and figures(tab)[2] == "13.7 K"
  tab.press("ctrl+z")
  expect verdict(tab)[0] == "Design accepted" and figures(tab)[0] == "620.6 kg/s"
  expect capacities(tab) == ["5.730", "3.680"] and marked_fields(tab) == [steam]
  tab.press("ctrl+z")
  tab.click(css("h1"))
  expect figures(tab)[0] == "610.6 kg/s" and capacities(tab) == ["5.390", "3.680"]
  expect cautions_shown(tab).size == 2
  for _ in 0..2 { tab.click("Redo") }
  expect figures(tab)[0] == "660.9 kg/s" and cautions_shown(tab).is_empty()
}

test "Ctrl+Z takes back just the typing, and leaving then enters nothing" {
  tab = open_doubted()
  tab.type(water, "5.7")
  for key in ["ctrl+z", "tab"] { tab.press(key) }
  expect tab.value(water) == "5.390" and tab.value("Salt out") == "291.1"
  expect cautions_shown(tab).size == 2
}

test "the verdict follows Undo and Redo without the field being left" {
  tab = open_tab("/")
  for minimum in ["330.0", "270.0"] { enter(tab, "Salt minimum", minimum) }
  tab.press("ctrl+z")
  expect tab.value("Salt minimum") == "330.0" and verdict(tab)[0] == "Design rejected"
  tab.press("ctrl+shift+z")
  expect tab.value("Salt minimum") == "270.0" and verdict(tab)[0] == "Design accepted"
  expect tab.is_focused("Salt minimum")
}

test "the keys still work after Undo has taken away the field that they were pressed in" {
  tab = open_tab("/")
  tab.click("Reheat")
  enter(tab, "Reheat in", "400")
  for _ in 0..2 { tab.press("ctrl+z") }
  expect not tab.is_checked("Reheat")
  for _ in 0..2 { tab.press("ctrl+shift+z") }
  expect tab.value("Reheat in") == "400.0"
}

test "typing outlasts another tab's change, and is told of if that takes its field away" {
  tab = open_on(reheated_tower)
  tab.type("Reheat in", "400")
  tab.store(:local, "design", json.encode(Design { ..reheated_tower, hot_tank: 9000 }))
  expect tab.value("Reheat in") == "400" and tab.value("Hot tank holds") == "9000"
  tab.store(:local, "design", json.encode(tower))
  expect tab.is_visible("Your entry for Reheat in, “400”, was refused and hasn't been used.")
  tab.click("Reheat")
  expect tab.value("Reheat in") == "324.7"
}
