import test_tabs { css, open_tab, role, wait }
import ./samples { plain }
import ./steps { enter, figures, open_plain, open_uneven }

with test_tabs

test "a whole design can be typed in" {
  tab = open_tab("/")
  for setting in Setting.all {
    if setting.value_in(plain) is some(value) { enter(tab, setting.label, setting.format(value)) }
  }

  expect figures(tab) == ["500.0 kg/s", "5.0 h", "50.0 K", "200.0 MW"]
}

test "a refused entry stays to be corrected, and changes nothing" {
  tab = open_plain()
  enter(tab, "Water in", "320")
  expect tab.texts(role(:alert))
    == ["Water can't be above its boiling point (300.0 °C). Still using 200.0."]
  expect tab.value("Water in") == "320" and figures(tab)[0] == "500.0 kg/s"
  enter(tab, "Water in", "300")
  expect tab.count(role(:alert)) == 0 and figures(tab)[0] == "400.0 kg/s"
}

test "Escape, or another change, puts back the value that's in use" {
  tab = open_plain()
  enter(tab, "Steam flow", "")
  expect tab.count(role(:alert)) == 1
  if each(true, false) { tab.press("escape") } else { enter(tab, "Salt in", "560") }
  expect tab.count(role(:alert)) == 0 and tab.value("Steam flow") == "100.0"
}

test "a half-typed number isn't used" {
  tab = open_plain()
  tab.type("Salt out", "2")
  expect figures(tab)[0] == "500.0 kg/s"
}

test "a pressure fills in the boiling data, and says if that moves an end" {
  tab = open_plain()
  expect tab.value("Pressure") == ""
  enter(tab, "Water in", "280")
  tab.type("Pressure", "40 bar")
  expect tab.value("Boiling point") == "250.4" and tab.value("Latent heat") == "1713.5"
  expect tab.is_visible("Water in moved with the boiling point, to 250.4 °C.")
  expect tab.value("Pressure") == "bar_40"
  enter(tab, "Latent heat", "1700")
  expect tab.value("Pressure") == ""
}

// The labels are written out here, so that two can't be swapped in the table of settings.
test "each field has its own number and unit" {
  tab = open_uneven()
  labels = tab.texts(css(".field:has(input) > :first-child"))
  units = tab.texts(css(".field .unit"))
  expect List.filled_by(labels.size, i => "{labels[i]} {tab.value(labels[i])} {units[i]}") == [
    "Salt in 546.4 °C",
    "Salt out 302.3 °C",
    "Salt flow 688.0 kg/s",
    "Salt minimum 243.6 °C",
    "Salt heat capacity 1.517 kJ/kg·K",
    "Hot tank holds 15796 t",
    "Water in 203.1 °C",
    "Steam out 472.5 °C",
    "Steam flow 106.0 kg/s",
    "Water heat capacity 4.713 kJ/kg·K",
    "Steam heat capacity 3.191 kJ/kg·K",
    "Boiling point 304.2 °C",
    "Latent heat 1389.9 kJ/kg",
    "Minimum pinch 12.5 K",
  ]
}

test "a typed boiling point says so only when it moves an end" {
  tab = open_plain()
  enter(tab, "Boiling point", "460")
  expect tab.count(css(".toast")) == 0
  enter(tab, "Boiling point", "460.1")
  expect tab.count(css(".toast")) == 1
    and tab.is_visible("Steam out moved with the boiling point, to 460.1 °C.")
  expect tab.value("Steam out") == "460.1" and tab.value("Water in") == "200.0"
}

test "a design isn't accepted against the old minimum with no word that the new one was refused" {
  tab = open_plain()
  tab.type("Salt minimum", "350.25")
  tab.click("Use the least flow")
  expect tab.value("Salt out") == "250.0" and tab.is_visible("Design accepted")
  expect tab.is_visible("Your entry for Salt minimum, “350.25”, was refused and hasn't been used.")
}

test "whatever is done next, the page still tells of an entry that it refused" {
  (label, next) =
    (each("Salt out", "Minimum pinch"), each("button", "field", "key", "example", "undo", "tab"))
  tab = open_plain()
  enter(tab, "Steam flow", "50")
  tab.type(label, "1234")
  match next {
    "button" => tab.click("Use the least flow")
    "field" => enter(tab, "Salt in", "560")
    "key" => tab.press_in("Salt out handle", "up")
    "example" => for target in ["Examples", "Factory steam, 20 bar"] { tab.click(target) }
    "undo" => tab.click("Undo")
    else => {
      tab.press("enter")
      enter(open_tab("/"), "Salt in", "560")
    }
  }

  wait(3s)
  expect tab.count(css(".toast"), showing: "1234") == 1
}

test "an entry that's corrected or withdrawn needs no notice" {
  tab = open_plain()
  enter(tab, "Salt out", "1234")
  if each(true, false) { tab.press("escape") } else { enter(tab, "Salt out", "310") }
  enter(tab, "Salt in", "560")
  expect tab.count(css(".refusal, .toast")) == 0
}

test "tonnes can be typed with a space between the thousands, but not with a comma" {
  tab = open_tab("/")
  enter(tab, "Hot tank holds", "9 000")
  expect tab.value("Hot tank holds") == "9000" and figures(tab)[1] == "3.3 h"
  for (typed, asked_for) in [
    ("90 00", "spaces only between groups of three digits"),
    ("9,000", "no commas"),
  ] {
    enter(tab, "Hot tank holds", typed)
    expect tab.texts(role(:alert)) == ["Enter a whole number, with {asked_for}. Still using 9000."]
  }
}
