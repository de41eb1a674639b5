import test_tabs { BrowserTab, css, open_tab }
import ./steps { enter, open_example }

with test_tabs

fn earlier_entries(tab: BrowserTab) -> List<Text> {
  tab.click("Earlier designs")
  entries = tab.texts(css("[role=menuitem] .summary"))
  tab.press("escape")
  entries
}

test "kept designs that differ only in their minimum pinch show it" {
  tab = open_tab("/")
  tab.click("Keep this design")
  enter(tab, "Minimum pinch", "10")
  tab.click("Keep this design")
  expect tab.texts(css("tbody tr > :nth-child(4)")) == ["754.9", "754.9"]
  expect tab.texts(css("tbody tr > :first-child")) == [
    "1. Salt 565.0 → 320.0, water 245.0 → 520.0 °C Minimum pinch 15.0 K",
    "2. Salt 565.0 → 320.0, water 245.0 → 520.0 °C Minimum pinch 10.0 K",
  ]
}

test "earlier designs that differ only in their salt minimum show it" {
  tab = open_tab("/")
  for minimum in ["280", "290"] {
    enter(tab, "Salt minimum", minimum)
    open_example(tab, :power_tower)
  }

  expect earlier_entries(tab) == [
    "Salt 565.0 → 320.0, water 245.0 → 520.0 °C, 754.9 kg/s Salt minimum 290.0 °C",
    "Salt 565.0 → 320.0, water 245.0 → 520.0 °C, 754.9 kg/s Salt minimum 280.0 °C",
  ]
}
