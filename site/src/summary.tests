import json
import test_tabs { BrowserTab, css, open_tab }
import ./design { Capacity, Design }
import ./samples { plain }
import ./setting { Setting }
import ./steps { enter, open_example }

with test_tabs

fn open_with_lists(designs: List<Design>) -> BrowserTab {
  tab = open_tab("/")
  for slot in ["shortlist", "earlier"] {
    tab.store(:local, slot, "\{\"designs\":{json.encode(designs)}}")
  }

  tab
}

fn earlier_entries(tab: BrowserTab) -> List<Text> {
  tab.click("Earlier designs")
  entries = tab.texts(css("[role=menuitem] .summary"))
  tab.press("escape")
  entries
}

test "kept designs that differ only in their minimum pinch show it" {
  tab = open_tab("/")
  tab.click("Keep this design")
  enter(tab, "Minimum pinch", "10")
  tab.click("Keep this design")
  expect tab.texts(css("tbody tr > :nth-child(4)")) == ["754.9", "754.9"]
  expect tab.texts(css("tbody tr > :first-child")) == [
    "1. Salt 565.0 → 320.0, water 245.0 → 520.0 °C Minimum pinch 15.0 K",
    "2. Salt 565.0 → 320.0, water 245.0 → 520.0 °C Minimum pinch 10.0 K",
  ]
}

test "earlier designs that differ only in their salt minimum show it" {
  tab = open_tab("/")
  for minimum in ["280", "290"] {
    enter(tab, "Salt minimum", minimum)
    open_example(tab, :power_tower)
  }

  expect earlier_entries(tab) == [
    "Salt 565.0 → 320.0, water 245.0 → 520.0 °C, 754.9 kg/s Salt minimum 290.0 °C",
    "Salt 565.0 → 320.0, water 245.0 → 520.0 °C, 754.9 kg/s Salt minimum 280.0 °C",
  ]
}

// A design, and one for each of its parts that differs by the least that it can.
fn near_twins(design: Design) -> List<Design> {
  [design]
    + Setting.all.map(it => it.set_in(design, it.value_in(design) + 1))
    + Capacity.all.flat_map(it => [design.tying(it, 250), design.tying(it, 250.1)])
}

test "no two designs in either list read alike, whatever they differ in" {
  designs = near_twins(plain)
  tab = open_with_lists(designs)
  tab.resize(1280, 4000)
  rows = tab.texts(css("tbody tr")).map(row => Text(row.cut(' ').1 else panic("no number")))
  expect (Set.of(rows).size, Set.of(earlier_entries(tab)).size) == (designs.size, designs.size)
}
