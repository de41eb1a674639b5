import test_tabs { BrowserTab, css }
import ./steps { enter, open_plain }

with test_tabs

// A line's points, as percent of the heat and °C. The plain design's axis runs from 150 to 600 °C.
fn drawn(tab: BrowserTab, line: Str) -> List<Text> {
  points = tab.attribute(css(".plot .{line}"), "points") else panic("the line has no points")
  points.split(' ').list().map(point => {
    [x, y] = point.split(',').list().filter_map(it => it.to_float()) else panic("not a point")
    "{x.to_fixed(0)}% {(600.0 - 4.5 * y).to_fixed(1)}"
  })
}

test "the lines are drawn where the design puts them" {
  tab = open_plain()
  expect tab.texts(css(".tick")).first() == "150 °C" and tab.texts(css(".tick")).last() == "600 °C"
  expect drawn(tab, "salt") == ["0% 300.0", "100% 550.0"]
  expect drawn(tab, "least-flow") == ["0% 250.0", "100% 550.0"]
  expect drawn(tab, "water") == ["0% 200.0", "20% 300.0", "80% 300.0", "100% 460.0"]
  expect drawn(tab, "keep-out")[4..] == ["100% 470.0", "80% 310.0", "20% 310.0", "0% 210.0"]
  expect tab.attribute(css(".plot .pinch"), "x1") == "20" and tab.is_visible("Pinch 50.0 K")
  expect tab.attribute(css(".too-cold"), "style") == "top: 80%;"
}

test "the shares are labeled, and three thirds make a hundred" {
  tab = open_plain()
  enter(tab, "Water in", "250")
  enter(tab, "Steam out", "540")
  expect tab.texts(css(".shares dt")) == ["Preheater", "Boiler", "Superheater"]
  expect tab.texts(css(".shares dd")) == ["10.0% 20.0 MW", "60.0% 120.0 MW", "30.0% 60.0 MW"]
  enter(tab, "Water in", "150")
  enter(tab, "Latent heat", "600")
  expect tab.texts(css(".shares strong")) == ["33.4%", "33.3%", "33.3%"]
}

test "only the limit that's broken is marked" {
  tab = open_plain()
  expect tab.count(css(".broken")) == 0
  enter(tab, "Salt out", "245")
  expect tab.texts(css(".broken")) == ["Pinch 6.0 K"]
  enter(tab, "Salt out", "260")
  enter(tab, "Salt minimum", "270")
  expect tab.texts(css(".broken")) == ["Salt minimum 270.0 °C"]
}

test "the close-up follows the pinch" {
  tab = open_plain()
  expect tab.texts(css(".close-up span")) == ["Salt 350.0 °C", "Water 300.0 °C"]
  expect tab.attribute(css(".close-up svg"), "viewBox") == "14 0 12 100"
  enter(tab, "Steam out", "545")
  expect tab.texts(css(".close-up span")) == ["Salt 550.0 °C", "Water 545.0 °C"]
  expect tab.attribute(css(".close-up svg"), "viewBox") == "94 0 12 100"
}

test "each exchanger's length of the heat axis is its share" {
  tab = open_plain()
  widths = Exchanger.all.filter_map(it => tab.attribute(css(".bar .tone-{it.name}"), "style"))
  expect widths == ["width: 20%;", "width: 60%;", "width: 20%;"]
}
