import test_tabs { css, open_tab }
import ./steps { enter, figures, open_plain, verdict }

with test_tabs

test "the page opens on a design that's accepted, with flow to save" {
  tab = open_tab("/")

  // 120 × (5.39 × 79.7 + 1194.3 + 3.68 × 195.3) = 281,110 kW, and the salt gives 1.52 × 245 kJ/kg.
  expect figures(tab) == ["754.9 kg/s", "6.6 h", "40.2 K", "281.1 MW"]
  expect tab.is_visible("Design accepted") and tab.is_enabled("Use the least flow")
}

test "the least flow closes the pinch to its minimum" {
  tab = open_plain()
  expect figures(tab) == ["500.0 kg/s", "5.0 h", "50.0 K", "200.0 MW"]
  expect tab.is_visible("where boiling starts") and tab.is_visible("cooled by 250.0 K")
  expect verdict(tab)
    == ["Design accepted", "The pinch has 40.0 K to spare.", "The salt has 60.0 K to spare."]
  expect tab.is_visible("The pinch allows as little as 416.7 kg/s, which would last 6.0 h.")

  tab.click("Use the least flow")
  expect figures(tab) == ["416.7 kg/s", "6.0 h", "10.0 K", "200.0 MW"]
  expect tab.value("Salt out") == "250.0" and tab.is_disabled("Use the least flow")
  expect tab.is_visible("This is the least flow that the pinch allows.")
}

test "a rejection gives each of its reasons" {
  tab = open_plain()
  enter(tab, "Salt out", "245")
  expect verdict(tab) == ["Design rejected", "The pinch is 4.0 K too narrow."]
  enter(tab, "Salt out", "225")
  expect verdict(tab) == [
    "Design rejected",
    "The curves cross, so heat can't flow.",
    "The salt falls 15.0 K below its minimum.",
  ]
  expect tab.is_visible("The pinch needs at least 416.7 kg/s, which would last 6.0 h.")
}

test "the salt's minimum can reject a design by itself" {
  tab = open_plain()
  enter(tab, "Salt minimum", "350")
  expect verdict(tab) == ["Design rejected", "The salt falls 50.0 K below its minimum."]
  expect tab.is_visible("The salt's minimum needs at least 625.0 kg/s, which would last 4.0 h.")
}

test "when no flow is enough, following the advice helps" {
  tab = open_plain()
  enter(tab, "Salt in", "465")
  expect tab.is_visible("No flow is enough. The salt must arrive at 470.0 °C or more.")
  expect tab.is_visible("at the hot end") and tab.is_disabled("Use the least flow")
  enter(tab, "Salt in", "470")
  expect tab.is_visible("Design accepted")
}

test "the working shows the same heat on both sides" {
  tab = open_plain()
  expect tab.texts(css(".working dt, .working dd")) == [
    "The water gains 200.0 MW",
    "100.0 kg/s × (4.000 × 100.0 + 1200.0 + 2.500 × 160.0) kJ/kg",
    "The salt loses 200.0 MW",
    "500.0 kg/s × (1.600 × 250.0) kJ/kg",
    "The hot tank lasts 5.0 h",
    "9,000 t ÷ 500.0 kg/s, rounded down",
  ]
}

test "the hours are never rounded up" {
  tab = open_plain()
  enter(tab, "Hot tank holds", "8999")
  expect figures(tab)[1] == "4.9 h"
}
