// A heat capacity that belongs to another boiling point, as the page shows it.
import test_tabs { open_tab }
import ./steps { cautions_shown, figures }

with test_tabs

fn doubt(capacity: Str, boiling_point: Str) -> Text {
  "{capacity} heat capacity belongs to a boiling point of {boiling_point} °C."
}

fn both(boiling_point: Str) -> List<Text> {
  [doubt("Water", boiling_point), doubt("Steam", boiling_point)]
}

test "a new pressure puts both capacities in doubt, and the design is still accepted" {
  tab = open_tab("/")
  tab.type("Pressure", "160 bar")
  tab.click("Use the least flow")
  expect tab.is_visible("Design accepted") and tab.value("Salt out") == "291.1"
  expect figures(tab) == ["610.6 kg/s", "8.1 h", "15.0 K", "254.2 MW"]
  expect cautions_shown(tab) == both("324.7")
  tab.reload()
  expect cautions_shown(tab) == both("324.7")
}
