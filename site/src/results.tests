import test_tabs { css, open_tab }
import ./steps { enter, figures, kept_flows, open_plain, open_uneven, verdict }

with test_tabs

test "the page opens on a design that's accepted, with flow to save" {
  tab = open_tab("/")

  // 120 × (5.39 × 79.7 + 1194.3 + 3.68 × 195.3) = 281,110 kW, and the salt gives 1.52 × 245 kJ/kg.
  expect figures(tab) == ["754.9 kg/s", "6.6 h", "40.2 K", "281.1 MW"]
  expect tab.is_visible("Design accepted") and tab.is_enabled("Use the least flow")
}

test "the least flow closes the pinch to its minimum" {
  tab = open_plain()
  expect figures(tab) == ["500.0 kg/s", "5.0 h", "50.0 K", "200.0 MW"]
  expect tab.is_visible("where boiling starts") and tab.is_visible("cooled by 250.0 K")
  expect verdict(tab)
    == ["Design accepted", "The pinch has 40.0 K to spare.", "The salt has 60.0 K to spare."]
  expect tab.is_visible("The pinch allows as little as 416.7 kg/s, which would last 6.0 h.")

  tab.click("Use the least flow")
  expect figures(tab) == ["416.7 kg/s", "6.0 h", "10.0 K", "200.0 MW"]
  expect tab.value("Salt out") == "250.0" and tab.is_disabled("Use the least flow")
  expect tab.is_visible("This is the least flow that the pinch allows.")
}

test "a rejection gives each of its reasons" {
  tab = open_plain()
  enter(tab, "Salt out", "245")
  expect verdict(tab) == ["Design rejected", "The pinch is 4.0 K too narrow."]
  enter(tab, "Salt out", "225")
  expect verdict(tab) == [
    "Design rejected",
    "The curves cross, so heat can't flow.",
    "The salt falls 15.0 K below its minimum.",
  ]
  expect tab.is_visible("The pinch needs at least 416.7 kg/s, which would last 6.0 h.")
}

test "the salt's minimum can reject a design by itself" {
  tab = open_plain()
  enter(tab, "Salt minimum", "350")
  expect verdict(tab) == ["Design rejected", "The salt falls 50.0 K below its minimum."]
  expect tab.is_visible("The salt's minimum needs at least 625.0 kg/s, which would last 4.0 h.")
}

test "when no flow is enough, following the advice helps" {
  tab = open_plain()
  enter(tab, "Salt in", "465")
  expect tab.is_visible("No flow is enough. The salt must arrive at 470.0 °C or more.")
  expect tab.is_visible("at the hot end") and tab.is_disabled("Use the least flow")
  enter(tab, "Salt in", "470")
  expect tab.is_visible("Design accepted")
}

test "the working shows the same heat on both sides" {
  tab = open_plain()
  expect tab.texts(css(".working dt, .working dd")) == [
    "The water gains 200.0 MW",
    "100.0 kg/s × (4.000 × 100.0 + 1200.0 + 2.500 × 160.0) kJ/kg",
    "The salt loses 200.0 MW",
    "500.0 kg/s × (1.600 × 250.0) kJ/kg",
    "The hot tank lasts 5.0 h",
    "9,000 t ÷ 500.0 kg/s, rounded down",
  ]
}

test "the hours are never rounded up" {
  tab = open_plain()
  enter(tab, "Hot tank holds", "8999")
  expect figures(tab)[1] == "4.9 h"
}

test "the heat goes to the nearest tenth, the flow goes up, and the hours and the pinch go down" {
  tab = open_uneven()
  expect tab.texts(css(".figures dt")) == ["Salt flow", "Hot tank lasts", "Pinch", "Heat"]
  expect figures(tab) == ["688.0 kg/s", "6.3 h", "46.4 K", "254.8 MW"]
  expect tab.texts(css(".figures .note"))
    == ["cooled by 244.1 K", "with no sun", "where boiling starts", "from salt to water"]
  expect verdict(tab)
    == ["Design accepted", "The pinch has 33.9 K to spare.", "The salt has 58.7 K to spare."]
  expect tab.is_visible("The pinch allows as little as 586.4 kg/s, which would last 7.4 h.")
  expect tab.texts(css(".working dt, .working dd")) == [
    "The water gains 254.8 MW",
    "106.0 kg/s × (4.713 × 101.1 + 1389.9 + 3.191 × 168.3) kJ/kg",
    "The salt loses 254.8 MW",
    "688.0 kg/s × (1.517 × 244.1) kJ/kg",
    "The hot tank lasts 6.3 h",
    "15,796 t ÷ 688.0 kg/s, rounded down",
  ]
}

test "the figures are gray only while the design is rejected, for either reason" {
  tab = open_uneven()
  accepted = figures(tab)
  expect tab.count(css(".void, .verdict.rejected")) == 0
  if each(true, false) {
    enter(tab, "Minimum pinch", "46.5")
  } else {
    enter(tab, "Salt minimum", "302.4")
  }

  expect tab.texts(css(".void .value")) == accepted and tab.count(css(".verdict.rejected")) == 1
  expect tab.texts(css(".figures .note"))[1] == "if it could run"
}

test "curves that just touch aren't said to cross" {
  tab = open_plain()
  enter(tab, "Water in", "300")
  expect verdict(tab) == ["Design rejected", "The pinch is 10.0 K too narrow."]
  expect tab.is_visible("at the cold end")
}

test "the least flow that's shown is enough to keep the pinch" {
  tab = open_plain()
  enter(tab, "Steam flow", "2")

  // It takes 8.333 kg/s. At 8.3, the salt would leave at 248.8 °C, and the pinch would be 9.0 K.
  expect tab.has_text(css(".advice p"), "The pinch allows as little as 8.4 kg/s,")
  tab.click("Use the least flow")
  tab.click("Keep this design")
  expect figures(tab)[0] == "8.4 kg/s" and kept_flows(tab) == ["8.4"]
}
