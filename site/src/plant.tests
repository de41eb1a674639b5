import test_tabs { css, wait }
import ./steps { enter, figures, open_plain, open_reheated_tower, open_uneven }

with test_tabs

test "the pipes show the temperatures between the exchangers" {
  tab = open_plain()
  enter(tab, "Water in", "250")
  enter(tab, "Steam out", "540")
  expect tab.texts(css(".readings .salt")) == ["300.0 °C", "325.0 °C", "475.0 °C", "550.0 °C"]
  expect tab.texts(css(".readings .water")) == ["250.0 °C", "300.0 °C", "300.0 °C", "540.0 °C"]
  expect tab.texts(css(".readings:last-child .gap")) == ["Pinch 10.0 K"]
  expect tab.texts(css(".vessel .share")) == ["10.0%", "60.0%", "30.0%"]
}

test "the salt moves from one tank to the other, and runs out when the page says" {
  tab = open_plain()
  expect tab.is_visible("From sunset at 19:00, the hot tank keeps the town lit until 00:00.")
  tab.type("Time of night", "75")
  expect tab.texts(css(".tank text")) == ["Cold tank, 2,250 t", "Hot tank, 6,750 t"]
  expect tab.attribute(css(".tank + .tank .level"), "height") == "63"
  tab.type("Time of night", "299")
  expect tab.count(css(".running")) == 1
  tab.type("Time of night", "300")
  expect tab.count(css(".running")) == 0 and tab.is_visible("Hot tank, 0 t")
  enter(tab, "Hot tank holds", "30000")
  expect tab.is_visible("From sunset at 19:00, the hot tank lasts past sunrise at 07:00.")
}

test "a rejected design isn't run" {
  tab = open_plain()
  tab.type("Time of night", "75")
  enter(tab, "Salt out", "245")
  expect tab.is_visible("This design is rejected, so the pumps stay off.")
  expect tab.count(css(".running")) == 0 and tab.is_visible("Hot tank, 9,000 t")
}

test "Run the night can't be pressed for a rejected design, though a running clock can be paused" {
  tab = open_plain()
  tab.click("Run the night")
  (label, rejected) = each(("Salt out", "245"), ("Salt minimum", "301"))
  enter(tab, label, rejected)
  tab.click("Pause")
  expect tab.is_disabled("Run the night")
  tab.click("Undo")
  expect tab.is_enabled("Run the night")
}

test "the night can be paused, stops at sunrise, and starts over" {
  tab = open_plain()
  tab.click("Run the night")
  wait(910ms)
  tab.click("Pause")
  wait(1s)
  expect tab.texts(css("time")) == ["20:00"]
  tab.click("Run the night")
  wait(15s)
  expect tab.texts(css("time")) == ["07:00"]
  tab.click("Run the night")
  expect tab.texts(css("time")) == ["19:00"]
}

test "the least flow relights a town that had gone dark" {
  tab = open_plain()
  tab.type("Time of night", "330")
  expect tab.count(css(".town.lit")) == 0
  tab.click("Use the least flow")
  expect tab.count(css(".town.lit")) == 1
}

test "the plant shows uneven figures as the rest of the page does" {
  tab = open_uneven()
  expect tab.texts(css(".readings .salt")) == ["302.3 °C", "350.6 °C", "491.8 °C", "546.4 °C"]
  expect tab.texts(css(".readings .gap")) == ["Pinch 46.4 K"]
    and tab.is_visible("Water, 106.0 kg/s →")
  expect tab.texts(css(".vessel text")).join(" ")
    == "Preheater 19.8% 50.5 MW Boiler 57.8% 147.4 MW Superheater 22.4% 56.9 MW"
}

test "a tank that runs dry between the hours keeps the town lit to the minute that's promised" {
  tab = open_uneven()
  expect tab.is_visible("From sunset at 19:00, the hot tank keeps the town lit until 01:22.")

  // In 382 minutes, 687.993 kg/s carries off 15,768.8 t.
  tab.type("Time of night", "382")
  expect tab.texts(css("time")) == ["01:22"] and tab.count(css(".town.lit")) == 1
  expect tab.texts(css(".tank text")) == ["Cold tank, 15,768 t", "Hot tank, 28 t"]
  tab.type("Time of night", "383")
  expect tab.texts(css("time")) == ["01:23"] and tab.count(css(".town.lit")) == 0
  expect tab.texts(css(".tank text")) == ["Cold tank, 15,796 t", "Hot tank, 0 t"]
}

test "an empty tank leaves the town dark from sunset" {
  tab = open_plain()
  enter(tab, "Hot tank holds", "0")
  expect tab.count(css(".town.lit, .running")) == 0
  expect tab.attribute(css(".tank + .tank .level"), "height") == "0"
}

test "the plant shows both branches, with their temperatures, megawatts and salt flows" {
  tab = open_reheated_tower()
  expect tab.texts(css(".branch text"))
    == ["Superheater", "86.2 MW", "Salt 572.5 kg/s", "Reheater", "46.2 MW", "Salt 306.5 kg/s"]
  expect tab.texts(css(".vessel text")).last() == "Superheater and reheater 40.5% 132.4 MW"
  expect tab.texts(css(".readings .salt")) == ["320.0 °C", "358.5 °C", "465.8 °C", "565.0 °C"]
  enter(tab, "Reheat out", "550")
  expect tab.texts(css(".readings .water"))[2..] == ["324.7 °C", "520.0 °C"]
  expect tab.texts(css(".reheat-readings text")) == ["330.0 °C", "550.0 °C", "Pinch 15.0 K"]
  enter(tab, "Reheat in", "480")
  expect tab.texts(css(".reheat-readings text"))[1].starts_with("Pinch")
    and tab.count(css(".gap")) == 1
  tab.click("Reheat")
  expect tab.count(css(".branch, .scene .reheat")) == 0
}

test "an idle branch has no megawatts, and no salt unless both are idle" {
  tab = open_reheated_tower()
  expect tab.count(css(".stream.idle")) == 0
  enter(tab, "Steam out", "324.7")
  expect tab.texts(css(".branch .heat, .branch .salt"))
    == ["0.0 MW", "Salt 0.0 kg/s", "46.2 MW", "Salt 647.3 kg/s"]
  expect tab.count(css(".stream.idle")) == 1
  enter(tab, "Reheat out", "330")
  expect tab.texts(css(".branch .heat, .branch .salt"))
    == ["0.0 MW", "Salt {figures(tab)[0]}", "0.0 MW", "Salt 0.0 kg/s"]
}
