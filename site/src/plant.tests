import test_tabs { css, wait }
import ./steps { enter, open_plain }

with test_tabs

test "the pipes show the temperatures between the exchangers" {
  tab = open_plain()
  enter(tab, "Water in", "250")
  enter(tab, "Steam out", "540")
  expect tab.texts(css(".readings .salt")) == ["300.0 °C", "325.0 °C", "475.0 °C", "550.0 °C"]
  expect tab.texts(css(".readings .water")) == ["250.0 °C", "300.0 °C", "300.0 °C", "540.0 °C"]
  expect tab.texts(css(".readings:last-child .gap")) == ["Pinch 10.0 K"]
  expect tab.texts(css(".vessel .share")) == ["10.0%", "60.0%", "30.0%"]
}

test "the salt moves from one tank to the other, and runs out when the page says" {
  tab = open_plain()
  expect tab.is_visible("From sunset at 19:00, the hot tank keeps the town lit until 00:00.")
  tab.type("Time of night", "75")
  expect tab.texts(css(".tank text")) == ["Cold tank, 2,250 t", "Hot tank, 6,750 t"]
  expect tab.attribute(css(".tank + .tank .level"), "height") == "63"
  tab.type("Time of night", "299")
  expect tab.count(css(".running")) == 1
  tab.type("Time of night", "300")
  expect tab.count(css(".running")) == 0 and tab.is_visible("Hot tank, 0 t")
  enter(tab, "Hot tank holds", "30000")
  expect tab.is_visible("From sunset at 19:00, the hot tank lasts past sunrise at 07:00.")
}

test "a rejected design isn't run" {
  tab = open_plain()
  tab.type("Time of night", "75")
  enter(tab, "Salt out", "245")
  expect tab.is_visible("This design is rejected, so the pumps stay off.")
  expect tab.count(css(".running")) == 0 and tab.is_visible("Hot tank, 9,000 t")
}

test "the night can be paused, stops at sunrise, and starts over" {
  tab = open_plain()
  tab.click("Run the night")
  wait(910ms)
  tab.click("Pause")
  wait(1s)
  expect tab.texts(css("time")) == ["20:00"]
  tab.click("Run the night")
  wait(15s)
  expect tab.texts(css("time")) == ["07:00"]
  tab.click("Run the night")
  expect tab.texts(css("time")) == ["19:00"]
}

test "the least flow relights a town that had gone dark" {
  tab = open_plain()
  tab.type("Time of night", "330")
  expect tab.count(css(".town.lit")) == 0
  tab.click("Use the least flow")
  expect tab.count(css(".town.lit")) == 1
}
