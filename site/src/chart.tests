import test_tabs { BrowserTab, css }
import ./samples { reheated }
import ./steps { enter, open_on, open_plain, open_reheated_tower, open_uneven }

with test_tabs

// A line's points, as percent of the heat and °C. The plain design's axis runs from 150 to 600 °C.
fn drawn(tab: BrowserTab, line: Str) -> List<Text> {
  points = tab.attribute(css(".plot .{line}"), "points") else panic("the line has no points")
  points.split(' ').list().map(point => {
    [x, y] = point.split(',').list().filter_map(it => it.to_float()) else panic("not a point")
    "{x.to_fixed(0)}% {(600.0 - 4.5 * y).to_fixed(1)}"
  })
}

test "the lines are drawn where the design puts them" {
  tab = open_plain()
  expect tab.texts(css(".tick")).first() == "150 °C" and tab.texts(css(".tick")).last() == "600 °C"
  expect drawn(tab, "salt") == ["0% 300.0", "100% 550.0"]
  expect drawn(tab, "least-flow") == ["0% 250.0", "100% 550.0"]
  expect drawn(tab, "water") == ["0% 200.0", "20% 300.0", "80% 300.0", "100% 460.0"]
  expect drawn(tab, "keep-out")[4..] == ["100% 470.0", "80% 310.0", "20% 310.0", "0% 210.0"]
  expect tab.attribute(css(".plot .pinch"), "x1") == "20" and tab.is_visible("Pinch 50.0 K")
  expect tab.attribute(css(".too-cold"), "style") == "top: 80%;"
}

test "the reheat has its own line and band, across the whole of the last stretch" {
  tab = open_on(reheated)
  expect drawn(tab, "salt") == ["0% 300.0", "100% 550.0"]
  expect drawn(tab, "water") == ["0% 200.0", "16% 300.0", "64% 300.0", "100% 460.0"]
  expect drawn(tab, "reheat") == ["64% 270.0", "100% 520.0"]
  expect drawn(tab, "keep-out + .keep-out")[2..] == ["100% 530.0", "64% 280.0"]
  expect tab.texts(css(".shares dt")) == ["Preheater", "Boiler", "Superheater and reheater"]
  expect tab.count(css(".key-reheat")) == 1
  tab.click("Reheat")
  expect tab.count(css(".chart .reheat, .keep-out + .keep-out, .key-reheat")) == 0
}

test "the marker and the close-up follow the pinch into the reheater" {
  tab = open_on(reheated)
  expect marker(tab) == ["100.0% 550.0", "100.0% 520.0"]
  expect tab.texts(css(".close-up span")) == ["Salt 550.0 °C", "Reheat 520.0 °C"]
  enter(tab, "Reheat in", "520")
  expect marker(tab) == ["80.0% 500.0", "80.0% 520.0"]
  expect tab.texts(css(".close-up span")) == ["Salt 500.0 °C", "Reheat 520.0 °C"]
  expect tab.attribute(css(".close-up svg"), "viewBox") == "74 0 12 100"
  expect tab.count(css(".plot .too-narrow .keep-out")) == 2
}

test "the shares are labeled, and three thirds make a hundred" {
  tab = open_plain()
  enter(tab, "Water in", "250")
  enter(tab, "Steam out", "540")
  expect tab.texts(css(".shares dt")) == ["Preheater", "Boiler", "Superheater"]
  expect tab.texts(css(".shares dd")) == ["10.0% 20.0 MW", "60.0% 120.0 MW", "30.0% 60.0 MW"]
  enter(tab, "Water in", "150")
  enter(tab, "Latent heat", "600")
  expect tab.texts(css(".shares strong")) == ["33.4%", "33.3%", "33.3%"]
}

test "only the limit that's broken is marked" {
  tab = open_plain()
  expect tab.count(css(".broken")) == 0
  enter(tab, "Salt out", "245")
  expect tab.texts(css(".broken")) == ["Pinch 6.0 K"]
  enter(tab, "Salt out", "260")
  enter(tab, "Salt minimum", "270")
  expect tab.texts(css(".broken")) == ["Salt minimum 270.0 °C"]
}

test "the close-up follows the pinch" {
  tab = open_plain()
  expect tab.texts(css(".close-up span")) == ["Salt 350.0 °C", "Water 300.0 °C"]
  expect tab.attribute(css(".close-up svg"), "viewBox") == "14 0 12 100"
  enter(tab, "Steam out", "545")
  expect tab.texts(css(".close-up span")) == ["Salt 550.0 °C", "Water 545.0 °C"]
  expect tab.attribute(css(".close-up svg"), "viewBox") == "94 0 12 100"
}

test "each exchanger's length of the heat axis is its share" {
  tab = open_plain()
  widths = Exchanger.all.filter_map(it => tab.attribute(css(".bar .tone-{it.name}"), "style"))
  expect widths == ["width: 20%;", "width: 60%;", "width: 20%;"]
}

test "each share's label begins where its part of the bar does" {
  tab = open_uneven()
  tab.resize(1400, 900)
  (parts, labels) = (tab.bounding_boxes(css(".bar div")), tab.bounding_boxes(css(".shares div")))
  for i, part in parts {
    expect (labels[i].x - part.x).abs() < 1.0 and (labels[i].width - part.width).abs() < 1.0
  }

  // A part that's too narrow for its label doesn't push the one beyond the boiler out of place.
  enter(tab, "Water in", "300")
  (part, label) = (css(".bar .tone-both_branches"), css(".shares .tone-both_branches"))
  expect (tab.bounding_box(label).x - tab.bounding_box(part).x).abs() < 1.0
}

test "the shares' labels stay apart and on a phone's screen, however narrow their parts" {
  tab = open_uneven()
  tab.resize(360, 800)
  for (label, typed) in [("Steam flow", "120"), ("Water in", "304.2"), ("Latent heat", "1")] {
    enter(tab, label, typed)
    var edge = tab.bounding_box(css(".chart")).x
    for i, box in tab.bounding_boxes(css(".shares div")) {
      expect box.x > edge - 0.1
        and not tab.overflows_horizontally(css(".shares > :nth-child({i + 1})"))
      edge = box.x + box.width
    }

    expect edge < 348.0
  }
}

fn number_in(tab: BrowserTab, selector: Str, attribute: Str) -> F64 {
  tab.attribute(css(selector), attribute)?.to_float() else panic("{attribute} isn't a number")
}

fn percent_in(tab: BrowserTab, target: Str, property: Str) -> F64 {
  style = tab.attribute(target, "style") else panic("it has no style")
  rest = style.cut_text("{property}: ").1 else panic("its style has no {property}")
  rest.cut('%').0.to_float() else panic("{property} isn't in percent")
}

// The uneven design has the same axis as the plain one.
fn celsius(y: F64) -> Text { (600.0 - 4.5 * y).to_fixed(1) }

fn marker(tab: BrowserTab) -> List<Text> {
  ["1", "2"].map(end => {
    x = number_in(tab, ".plot .pinch", "x{end}")
    "{x.to_fixed(1)}% {celsius(number_in(tab, ".plot .pinch", "y{end}"))}"
  })
}

fn tag(tab: BrowserTab) -> Text {
  target = css(".pinch-tag")
  place = "{percent_in(tab, target, "left").to_fixed(1)}% {celsius(percent_in(tab, target, "top"))}"
  "{tab.texts(target).join("")} at {place}"
}

test "the pinch's marker joins the two curves, wherever the pinch is" {
  tab = open_uneven()
  expect marker(tab) == ["19.8% 350.7", "19.8% 304.2"] and tag(tab) == "Pinch 46.4 K at 19.8% 304.2"
  expect tab.name_of(css(".plot > svg")).ends_with("closest where boiling starts.")
  enter(tab, "Steam out", "540.1")
  expect marker(tab) == ["100.0% 546.4", "100.0% 540.1"]
    and tag(tab) == "Pinch 6.3 K at 100.0% 546.4"
  enter(tab, "Water heat capacity", "30")
  enter(tab, "Salt out", "205.2")
  expect marker(tab) == ["0.0% 205.2", "0.0% 203.1"] and tag(tab) == "Pinch 2.1 K at 0.0% 203.1"
}

test "the close-up holds the whole marker, with a label at each end" {
  tab = open_uneven()
  expect tab.texts(css(".close-up span")) == ["Salt 350.6 °C", "Water 304.2 °C"]
  (salt, water) =
    (number_in(tab, ".close-up .pinch", "y1"), number_in(tab, ".close-up .pinch", "y2"))
  expect 0.0 < salt < 40.0 and 60.0 < water < 100.0

  // The salt's label goes by its rounded temperature.
  expect (percent_in(tab, css(".close-up .tone-salt"), "top") - salt).abs() < 0.1
  expect (percent_in(tab, css(".close-up .tone-water"), "top") - water).abs() < 0.001
}

// A test can't ask the browser for an element's colors, so this one reads their rules.
const close_up_sheet: Str = embed "close_up.css"

test "the close-up's labels hide any line behind them, but not the pinch's marker" {
  tab = open_reheated_tower()
  tab.resize(each(1400, 360), 900)
  enter(tab, "Reheat in", "460")
  enter(tab, "Salt out", "295")

  // What comes after the lines is drawn over them.
  expect tab.texts(css(".close-up svg ~ span")) == ["Salt 472.9 °C", "Reheat 460.0 °C"]
  for label in [css(".close-up .tone-salt"), css(".close-up .tone-reheater")] {
    expect tab.attribute(label, "style")?.contains("background") == false
    expect not tab.bounding_box(label).overlaps(tab.bounding_box(css(".close-up .pinch")))
  }

  // Every span has the paper behind it, and no other rule changes that.
  [rule] = close_up_sheet.lines().filter(it => it.contains("background"))
    else panic("not just one rule sets a background")
  expect rule.starts_with("span \{") and rule.contains(" background-color: var(--paper);")
}

test "the ticks and the rings are at the temperatures that they give" {
  tab = open_uneven()
  for tick in 150..=600 by 50 {
    expect celsius(percent_in(tab, css(".tick", text: "{tick} °C"), "top")) == "{tick}.0"
  }

  for (ring, reading) in [
    ("Salt in", "546.4"), ("Salt out", "302.3"), ("Water in", "203.1"), ("Steam out", "472.5"),
  ] {
    expect celsius(percent_in(tab, "{ring} handle", "top")) == reading
    expect tab.has_text("{ring} handle", "{reading} °C")
    expect tab.attribute("{ring} handle", "aria-valuenow") == reading
  }
}

test "the heat axis has the total, its parts and the stretch where the water boils" {
  tab = open_uneven()
  expect tab.texts(css(".heat-axis span")) == ["0", "Heat transferred", "254.8 MW"]
  expect tab.texts(css(".shares dd")) == ["19.8% 50.5 MW", "57.8% 147.4 MW", "22.4% 56.9 MW"]
  expect ["left", "right"].map(side => percent_in(tab, css(".boiling"), side).to_fixed(1))
    == ["19.8", "22.3"]
}

test "the legend, the graph, the close-up and the plant mark a narrow pinch, and not cold salt" {
  tab = open_uneven()
  enter(tab, "Salt minimum", "302.4")
  expect tab.count(css(".too-narrow")) == 0
  enter(tab, "Minimum pinch", "46.5")
  for place in [".legend", ".plot", ".close-up", ".scene"] {
    expect tab.count(css("{place} .too-narrow")) == 1
  }
}

test "a wide minimum pinch's band stays on the graph" {
  tab = open_plain()
  enter(tab, "Minimum pinch", "200")
  expect tab.bounding_box(css(".plot .keep-out")).y >= tab.bounding_box(css(".plot")).y
}
