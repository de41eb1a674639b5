import test_tabs { open_tab, role }
import ./samples { plain }
import ./steps { enter, figures, open_plain }

with test_tabs

test "a whole design can be typed in" {
  tab = open_tab("/")
  for setting in Setting.all {
    enter(tab, setting.label, setting.format(setting.value_in(plain)))
  }

  expect figures(tab) == ["500.0 kg/s", "5.0 h", "50.0 K", "200.0 MW"]
}

test "a refused entry stays to be corrected, and changes nothing" {
  tab = open_plain()
  enter(tab, "Water in", "320")
  expect tab.texts(role(:alert))
    == ["Water can't be above its boiling point (300.0 °C). Still using 200.0."]
  expect tab.value("Water in") == "320" and figures(tab)[0] == "500.0 kg/s"
  enter(tab, "Water in", "300")
  expect tab.count(role(:alert)) == 0 and figures(tab)[0] == "400.0 kg/s"
}

test "Escape, or another change, puts back the value that's in use" {
  tab = open_plain()
  enter(tab, "Steam flow", "")
  expect tab.count(role(:alert)) == 1
  if each(true, false) { tab.press("escape") } else { enter(tab, "Salt in", "560") }
  expect tab.count(role(:alert)) == 0 and tab.value("Steam flow") == "100.0"
}

test "a half-typed number isn't used" {
  tab = open_plain()
  tab.type("Salt out", "2")
  expect figures(tab)[0] == "500.0 kg/s"
}

test "a pressure fills in the boiling data, and says if that moves an end" {
  tab = open_plain()
  expect tab.value("Pressure") == ""
  enter(tab, "Water in", "280")
  tab.type("Pressure", "40 bar")
  expect tab.value("Boiling point") == "250.4" and tab.value("Latent heat") == "1713.5"
  expect tab.is_visible("Water in moved with the boiling point, to 250.4 °C.")
  expect tab.value("Pressure") == "bar_40"
  enter(tab, "Latent heat", "1700")
  expect tab.value("Pressure") == ""
}
