// Typing in a field, and entering it or taking it back.
import test_tabs { BrowserTab }
import ./steps { cautions_shown, enter, marked_fields, open_doubted }

with test_tabs

const water = "Water heat capacity"
const steam = "Steam heat capacity"

fn capacities(tab: BrowserTab) -> List<Text> { [tab.value(water), tab.value(steam)] }

test "giving up on a capacity, refused or not, doesn't confirm the old one" {
  tab = open_doubted()
  for (label, typed) in [(water, "5730"), (steam, "4490")] {
    enter(tab, label, typed)
    for key in ["backspace", "escape", "tab"] { tab.press(key) }
  }

  tab.type(water, "5.7")
  for key in ["escape", "tab"] { tab.press(key) }
  expect capacities(tab) == ["5.390", "3.680"] and cautions_shown(tab).size == 2
  tab.reload()
  expect capacities(tab) == ["5.390", "3.680"] and cautions_shown(tab).size == 2
  tab.type(water, "5.390")
  tab.press("tab")
  expect cautions_shown(tab).size == 1 and marked_fields(tab) == [steam]
}

test "a stray key that's deleted again doesn't confirm a capacity, but a retyped digit does" {
  tab = open_doubted()
  for key in ["end", "7", "backspace", "tab"] { tab.press_in(water, key) }
  expect capacities(tab) == ["5.390", "3.680"] and marked_fields(tab) == [water, steam]
  for key in ["end", "backspace", "0", "7", "backspace", "tab"] { tab.press_in(water, key) }
  expect capacities(tab) == ["5.390", "3.680"] and marked_fields(tab) == [steam]
}
