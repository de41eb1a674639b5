// What the page tests have in common.
import json
import test_tabs { BrowserTab, css, open_blank_tab, open_tab }
import ./design { Design }
import ./examples { Example }
import ./samples { plain, uneven }

pub fn enter(tab: BrowserTab, label: Str, text: Str) {
  tab.type(label, text)
  tab.press("enter")
}

pub fn open_on(design: Design) -> BrowserTab {
  tab = open_tab("/")
  tab.store(:local, "design", json.encode(design))
  tab
}

// These open the page on the designs that samples.tests works out by hand.
pub fn open_plain() -> BrowserTab { open_on(plain) }
pub fn open_uneven() -> BrowserTab { open_on(uneven) }

pub fn open_sized(
  width: Int,
  height: Int,
  has_touch: Bool = false,
  browser: Str = "tab",
) -> BrowserTab {
  tab = open_blank_tab(browser: browser)
  if has_touch { tab.add_touch_screen() }
  tab.visit("/")
  tab.resize(width, height)
  tab
}

// The power tower at 160 bar and its least flow, which is 610.6 kg/s. Both capacities are in doubt.
pub fn open_doubted() -> BrowserTab {
  tab = open_sized(1400, 1000)
  tab.type("Pressure", "160 bar")
  tab.click("Use the least flow")
  tab
}

pub fn figures(tab: BrowserTab) -> List<Text> { tab.texts(css(".figures .value")) }

// The pinch and where it is, as in "40.2 K where boiling starts".
pub fn pinch_shown(tab: BrowserTab) -> Text {
  "{figures(tab)[2]} {tab.texts(css(".figures .note"))[2]}"
}

pub fn verdict(tab: BrowserTab) -> List<Text> { tab.texts(css(".verdict h2, .verdict p")) }

pub fn cautions_shown(tab: BrowserTab) -> List<Text> { tab.texts(css(".results .caution p")) }

// What the page says of a capacity that's in doubt.
pub fn doubt(capacity: Str, boiling_point: Str) -> Text {
  "{capacity} heat capacity belongs to a boiling point of {boiling_point} °C."
}

pub fn both_doubts(boiling_point: Str) -> List<Text> {
  [doubt("Water", boiling_point), doubt("Steam", boiling_point)]
}

pub fn marked_fields(tab: BrowserTab) -> List<Text> { tab.texts(css(".doubted > :first-child")) }

// The × is a notice's button.
pub fn notices(tab: BrowserTab) -> List<Text> {
  tab.texts(css(".toast")).map(it => it.replace(" ×", ""))
}

pub fn kept_flows(tab: BrowserTab) -> List<Text> { tab.texts(css("tbody tr > :nth-child(4)")) }

// The kept or the earlier designs as they're stored, given each design's JSON.
pub fn stored_list(designs: [Text]) -> Text { "\{\"designs\":[{designs.join(",")}]}" }

pub fn open_example(tab: BrowserTab, example: Example) {
  tab.click("Examples")
  tab.click(example.title)
}

pub fn open_reheated_tower() -> BrowserTab {
  tab = open_tab("/")
  open_example(tab, :with_reheat)
  tab
}

pub fn earlier_entries(tab: BrowserTab) -> List<Text> {
  tab.click("Earlier designs")
  entries = tab.texts(css("[role=menuitem] .summary"))
  tab.press("escape")
  entries
}

pub fn copy_query(tab: BrowserTab) -> Text {
  tab.click("Copy link")
  address = tab.copied() else panic("nothing was copied")
  expect address.starts_with("http")
  address.cut('?').1 else panic("the link has no query")
}

// Presses on the plain design's graph, at `across` of its width, and moves from one temperature to
// another. The button stays down.
pub fn pull(tab: BrowserTab, across: F64, from: F64, to: F64) {
  point_at(tab, across, from)
  tab.pointer_down()
  point_at(tab, across, to)
}

pub fn point_at(tab: BrowserTab, across: F64, celsius: F64) {
  (x, y) = pixel_at(tab, across, celsius)
  tab.point_at(css("#handles"), x, y)
}

// The plain design's axis runs from 150 to 600 °C.
pub fn pixel_at(tab: BrowserTab, across: F64, celsius: F64) -> (F64, F64) {
  graph = tab.bounding_box(css("#handles"))
  (1.0 + across * (graph.width - 2.0), graph.height * (600.0 - celsius) / 450.0)
}
