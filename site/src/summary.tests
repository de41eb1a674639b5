import json
import test_tabs { BrowserTab, css, open_tab }
import ./design { Capacity, Design }
import ./samples { plain, reheated }
import ./setting { Setting }
import ./steps {
  earlier_entries, enter, figures, kept_flows, open_example, open_reheated_tower, stored_list,
}

with test_tabs

fn open_with_lists(designs: List<Design>) -> BrowserTab {
  tab = open_tab("/")
  for slot in ["shortlist", "earlier"] {
    tab.store(:local, slot, stored_list(designs.map(it => json.encode(it))))
  }

  tab
}

test "kept designs that differ only in their minimum pinch show it" {
  tab = open_tab("/")
  tab.click("Keep this design")
  enter(tab, "Minimum pinch", "10")
  tab.click("Keep this design")
  expect kept_flows(tab) == ["754.9", "754.9"]
  expect tab.texts(css("tbody tr > :first-child")) == [
    "1. Salt 565.0 → 320.0, water 245.0 → 520.0 °C Minimum pinch 15.0 K",
    "2. Salt 565.0 → 320.0, water 245.0 → 520.0 °C Minimum pinch 10.0 K",
  ]
}

test "earlier designs that differ only in their salt minimum show it" {
  tab = open_tab("/")
  for minimum in ["280", "290"] {
    enter(tab, "Salt minimum", minimum)
    open_example(tab, :power_tower)
  }

  expect earlier_entries(tab) == [
    "Salt 565.0 → 320.0, water 245.0 → 520.0 °C, 754.9 kg/s Salt minimum 290.0 °C",
    "Salt 565.0 → 320.0, water 245.0 → 520.0 °C, 754.9 kg/s Salt minimum 280.0 °C",
  ]
}

test "both lists mark a design with a caution, and say no more than tells it apart" {
  tab = open_with_lists([
    plain,
    plain.tying(:steam, 250),
    Design { ..plain, boiling_point: 374, minimum_pinch: 5 },
    Design { ..plain, salt_out: 350, minimum_pinch: 20 },
  ])
  notes = [
    " Boiling point 300.0 °C Steam heat capacity for boiling at 300.0 °C",
    " Caution Boiling point 300.0 °C Steam heat capacity for boiling at 250.0 °C",
    " Caution Boiling point 374.0 °C",
    "",
  ]
  (kept, earlier) = (tab.texts(css("tbody .summary")), earlier_entries(tab))
  for i, note in notes {
    expect kept[i].cut_text("460.0 °C").1 == note and earlier[i].cut_text("kg/s").1 == note
  }
}

test "both lists say when a design has reheat, even if it's the only one" {
  tab = open_with_lists([reheated])
  expect tab.texts(css("tbody .summary"))
    == ["1. Salt 550.0 → 300.0, water 200.0 → 460.0 °C With reheat"]
  expect earlier_entries(tab)
    == ["Salt 550.0 → 300.0, water 200.0 → 460.0 °C, 625.0 kg/s With reheat"]
}

test "kept designs show the part that's reheated, and open with it" {
  tab = open_reheated_tower()
  tab.click("Keep this design")
  enter(tab, "Reheated part", "80")
  for target in ["Keep this design", "Reheat", "Keep this design"] { tab.click(target) }
  tab.reload()
  expect kept_flows(tab) == ["878.9", "865.1", "754.9"]
  expect tab.texts(css("tbody .summary")) == [
    "1. Salt 565.0 → 320.0, water 245.0 → 520.0 °C With reheat Reheated part 90%",
    "2. Salt 565.0 → 320.0, water 245.0 → 520.0 °C With reheat Reheated part 80%",
    "3. Salt 565.0 → 320.0, water 245.0 → 520.0 °C",
  ]
  tab.click("Open design 1")
  expect tab.value("Reheated part") == "90" and figures(tab)[0] == "878.9 kg/s"
}

// A design, and one for each of its parts that differs by the least that it can.
fn near_twins(design: Design) -> List<Design> {
  [design]
    + Setting.all.filter_map(it => it.set_in(design, (try it.value_in(design)) + 1))
    + Capacity.all.flat_map(it => [design.tying(it, 250), design.tying(it, 250.1)])
}

test "no two designs in either list read alike, whatever they differ in" {
  // An idle reheater changes no figure, so only the words can tell it from the plain design.
  idle = Setting.reheat_out.set_in(reheated, 2700)
  designs = near_twins(plain) + near_twins(reheated) + [idle]
  tab = open_with_lists(designs)
  tab.resize(1280, 4000)
  rows = tab.texts(css("tbody tr")).map(row => Text(row.cut(' ').1 else panic("no number")))
  expect (Set.of(rows).size, Set.of(earlier_entries(tab)).size) == (designs.size, designs.size)
}

test "the longest entries fit a phone" {
  tab = open_with_lists(near_twins(each(plain, reheated).tying(:water, 200)))
  tab.resize(360, 800)
  tab.focus("Open design 1")
  longest = css("tbody tr > :first-child", showing: "Steam heat capacity for boiling at 300.0 °C")
  expect not tab.overflows_horizontally(css("html")) and not tab.overflows_horizontally(longest)

  tab.click("Earlier designs")
  menu = tab.bounding_box(css("[role=menu]"))
  expect menu.x >= 0.0 and menu.x + menu.width <= 360.0 and menu.y + menu.height <= 800.0
  expect not tab.overflows_horizontally(css("[role=menu]"))
}
