// Reheat, as it's entered and as the page reports it.
import json
import test_tabs { BrowserTab, css, open_tab, role }
import ./examples { reheated_tower, tower }
import ./steps {
  both_doubts, cautions_shown, copy_query, earlier_entries, enter, figures, open_example,
  open_reheated_tower, pinch_shown, stored_list, verdict,
}

with test_tabs

fn numbers(tab: BrowserTab) -> List<Text> {
  ["Reheat in", "Reheat out", "Reheated part", "Reheat heat capacity"].map(it => tab.value(it))
}

test "ticking Reheat adds its fields, unticking forgets them, and each is a step of Undo" {
  tab = open_tab("/")
  expect not tab.is_checked("Reheat") and not tab.is_visible("Reheat in")
  tab.click("Reheat")
  expect numbers(tab) == ["324.7", "520.0", "90", "2.250"] and tab.is_visible("Design accepted")
  expect tab.texts(css(".field .unit"))[14..] == ["°C", "°C", "%", "kJ/kg·K"]
  expect figures(tab) == ["882.3 kg/s", "5.6 h", "33.7 K", "328.6 MW"]
  expect pinch_shown(tab) == "33.7 K where boiling starts"

  tab.type("Reheat in", "330")
  tab.click("Reheat")
  expect figures(tab)[..2] == ["754.9 kg/s", "6.6 h"] and not tab.is_visible("Reheat in")
  tab.press("ctrl+z")
  expect tab.is_checked("Reheat") and tab.value("Reheat in") == "330.0"
  for _ in 0..2 { tab.click("Reheat") }
  expect tab.value("Reheat in") == "324.7"
  tab.click("Undo")
  expect not tab.is_checked("Reheat") and tab.stored(:local, "design") == json.encode(tower)
}

test "the example's hours, night, working and size count the reheater" {
  tab = open_reheated_tower()
  expect numbers(tab) == ["330.0", "520.0", "90", "2.250"] and tab.is_visible("Design accepted")
  expect figures(tab) == ["878.9 kg/s", "5.6 h", "33.8 K", "327.3 MW"]
  expect tab.texts(css(".shares dd")) == ["15.7% 51.6 MW", "43.8% 143.3 MW", "40.5% 132.4 MW"]
  expect tab.is_visible("From sunset at 19:00, the hot tank keeps the town lit until 00:41.")
  expect tab.texts(css(".working dt, .working dd"))[..4] == [
    "The water gains 327.3 MW",
    "120.0 kg/s × (5.390 × 79.7 + 1194.3 + 3.680 × 195.3 + 90% × 2.250 × 190.0) kJ/kg",
    "The salt loses 327.3 MW",
    "878.9 kg/s × (1.520 × 245.0) kJ/kg",
  ]
  tab.click("Keep this design")
  expect tab.texts(css("tbody tr > :nth-child(6)")) == ["4.49"]
}

test "the least flow without reheat isn't enough with it" {
  tab = open_reheated_tower()
  tab.click("Use the least flow")
  expect tab.value("Salt out") == "297.6" and figures(tab)[..2] == ["805.3 kg/s", "6.2 h"]
  enter(tab, "Salt out", "289.2")
  expect tab.is_visible("Design rejected") and pinch_shown(tab) == "7.9 K where boiling starts"
  expect tab.is_disabled("Run the night")
}

test "the reheater's inlet can be the pinch, and set the least flow" {
  tab = open_reheated_tower()
  enter(tab, "Reheat in", "460")
  expect tab.is_visible("Design accepted") and figures(tab)[0] == "794.1 kg/s"
  expect pinch_shown(tab) == "21.4 K at the reheater's inlet"
  tab.click("Use the least flow")
  expect tab.value("Salt out") == "301.1" and figures(tab)[..2] == ["737.2 kg/s", "6.7 h"]
  expect pinch_shown(tab) == "15.0 K at the reheater's inlet"
}

test "the reheater's outlet can be the pinch, and then no flow is enough" {
  tab = open_reheated_tower()
  enter(tab, "Reheat out", "550")
  expect tab.is_visible("Design accepted") and figures(tab)[0] == "898.5 kg/s"
  expect pinch_shown(tab) == "15.0 K at the reheater's outlet"
  enter(tab, "Reheat out", "550.1")
  expect verdict(tab) == ["Design rejected", "The pinch is 0.1 K too narrow."]
  expect pinch_shown(tab) == "14.9 K at the reheater's outlet"
  expect tab.is_visible("No flow is enough. The salt must arrive at 565.1 °C or more.")
  enter(tab, "Reheat out", "329.9")
  expect tab.texts(role(:alert))
    == ["Reheat out can't be below Reheat in (330.0 °C). Still using 550.1."]
}

test "the reheater can work beside an idle superheater" {
  tab = open_reheated_tower()
  enter(tab, "Steam out", "324.7")
  expect tab.is_visible("Design accepted") and pinch_shown(tab) == "45.0 K at the reheater's outlet"
  expect figures(tab)[0] == "647.3 kg/s" and figures(tab)[3] == "241.0 MW"
}

test "a new pressure leaves the reheat alone, and a reload, a tab and a link all have it" {
  tab = open_reheated_tower()
  tab.type("Pressure", "160 bar")
  tab.reload()
  for it in [tab, open_tab("/"), open_tab("/?{copy_query(tab)}", browser: "friend")] {
    expect figures(it)[0] == "806.6 kg/s" and numbers(it) == ["330.0", "520.0", "90", "2.250"]
    expect cautions_shown(it) == both_doubts("324.7")
  }
}

test "work that was saved before there was reheat opens without it" {
  saved = `{"salt_in":565.0,"salt_out":330.0,"salt_capacity":1.520,"salt_minimum":270.0,`
    + `"hot_tank":18000,"water_in":245.0,"boiling_point":324.7,"steam_out":520.0,`
    + `"water_capacity":5.390,"latent_heat":1194.3,"steam_capacity":3.680,"steam_flow":120.0,`
    + `"minimum_pinch":15.0,"water_capacity_for":311.0,"steam_capacity_for":null}`
  tab = open_reheated_tower()
  tab.store(:local, "design", saved)
  for slot in ["shortlist", "earlier"] { tab.store(:local, slot, stored_list([saved])) }
  tab.reload()
  expect not tab.is_checked("Reheat") and figures(tab)[0] == "787.0 kg/s"
  ends = "Salt 565.0 → 330.0, water 245.0 → 520.0 °C"
  expect tab.texts(css("tbody .summary")) == ["1. {ends} Caution"]
  expect earlier_entries(tab) == ["{ends}, 787.0 kg/s Caution"]
}

test "a saved design whose reheat is out of order is set aside" {
  tab = open_tab("/")
  tab.store(:local, "design", json.encode(reheated_tower).replace("330.0", "520.1"))
  tab.reload()
  expect not tab.is_checked("Reheat")
}

test "the keys can redo a tick after Undo has taken away the ring that had the focus" {
  tab = open_tab("/")
  tab.click("Reheat")
  tab.press_in("Reheat in handle", "ctrl+z")
  expect not tab.is_checked("Reheat")
  tab.press("ctrl+shift+z")
  expect tab.is_checked("Reheat")
}

test "a refused entry is still told of when its field goes" {
  tab = open_reheated_tower()
  tab.type("Reheat out", "1234")
  match each("untick", "undo", "example") {
    "untick" => tab.click("Reheat")
    "undo" => tab.click("Undo")
    else => open_example(tab, :factory)
  }

  expect not tab.is_checked("Reheat")
  expect tab.is_visible("Your entry for Reheat out, “1234”, was refused and hasn't been used.")
  tab.click("Reheat")
  expect tab.count(role(:alert), showing: "Still using") == 0 and tab.value("Reheat out") != "1234"
}

test "a frozen tab's tick doesn't start over the reheat that another has entered" {
  tab = open_tab("/")
  tab.store(:local, "design", json.encode(reheated_tower), is_heard: false)
  tab.click("Reheat")
  expect tab.is_checked("Reheat") and tab.value("Reheat in") == "330.0"
}

test "a frozen tab's entry doesn't bring back the reheat that another has taken away" {
  tab = open_reheated_tower()
  tab.store(:local, "design", json.encode(tower), is_heard: false)
  enter(tab, "Reheat in", "400")
  expect not tab.is_checked("Reheat") and tab.stored(:local, "design") == json.encode(tower)
  expect tab.is_visible("Your entry for Reheat in, “400”, was refused and hasn't been used.")
}
