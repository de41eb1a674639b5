// A heat capacity that belongs to another boiling point, as the page shows it.
import random
import test_tabs { BrowserTab, css, open_tab }
import ./steps { cautions_shown, copy_query, enter, figures, open_example }

with test_tabs

fn doubt(capacity: Str, boiling_point: Str) -> Text {
  "{capacity} heat capacity belongs to a boiling point of {boiling_point} °C."
}

fn both(boiling_point: Str) -> List<Text> {
  [doubt("Water", boiling_point), doubt("Steam", boiling_point)]
}

test "a new pressure puts both capacities in doubt, and the design is still accepted" {
  tab = open_tab("/")
  tab.type("Pressure", "160 bar")
  tab.click("Use the least flow")
  expect tab.is_visible("Design accepted") and tab.value("Salt out") == "291.1"
  expect figures(tab) == ["610.6 kg/s", "8.1 h", "15.0 K", "254.2 MW"]
  expect cautions_shown(tab) == both("324.7")
  tab.reload()
  expect cautions_shown(tab) == both("324.7")
}

// What can be done to a design without settling a doubt, or raising one.
type Detour = ends | least_flow | refusal | undo | redo | reload | link | earlier | kept

fn go_through(tab: BrowserTab, detour: Detour) {
  match detour {
    :ends => for end in ["Water in", "Steam out"] { tab.press_in("{end} handle", "down") }
    :least_flow => {
      tab.click("Use the least flow")
      enter(tab, "Salt out", "350")
    }
    :refusal => {
      enter(tab, "Water heat capacity", "99")
      for key in ["escape", "tab"] { tab.press(key) }
    }
    :undo => {
      open_example(tab, :factory)
      tab.click("Undo")
    }
    :redo => {
      tab.press_in("Salt in handle", "up")
      for target in ["Undo", "Redo"] { tab.click(target) }
    }
    :reload => tab.reload()
    :link => {
      query = copy_query(tab)
      open_example(tab, :factory)
      tab.visit("/?{query}")
    }
    :earlier => {
      tab.press_in("Salt in handle", "up")  // An example wouldn't be listed.
      open_example(tab, :factory)
      tab.click("Earlier designs")
      tab.click(css("[role=menuitem]:first-of-type"))
    }
    :kept => {
      tab.click("Keep this design")
      open_example(tab, :factory)
      for target in ["Open design 1", "Remove design 1"] { tab.press_in(target, "enter") }
    }
  }
}

test "however a design is reached, each capacity is doubted away from its own boiling point" {
  set_time_limit(240s)
  tab = open_tab("/")
  var rng = random.new(1), boiling = "324.7", water = "324.7", steam = "324.7"
  var counts_seen = Set<Int>()
  for turn in 0..5 * Detour.all.size {
    (pressure, boiling_point) =
      [("60 bar", "275.6"), ("120 bar", "324.7"), ("160 bar", "347.4")][rng.below(3)]
    match rng.below(7) {
      0 | 1 => {
        tab.type("Pressure", pressure)
        boiling = boiling_point
      }
      2 | 3 => {
        enter(tab, "Boiling point", boiling_point)
        boiling = boiling_point
      }
      4 => {
        enter(tab, "Water heat capacity", ["5.390", "5.73"][rng.below(2)])
        water = boiling
      }
      5 => {
        enter(tab, "Steam heat capacity", ["3.680", "4.49"][rng.below(2)])
        steam = boiling
      }
      else => if water != boiling or steam != boiling {
        tab.click("They're still right")
        (water, steam) = (boiling, boiling)
      }
    }

    var expected = List<Text>()
    if water != boiling { expected.push(doubt("Water", water)) }
    if steam != boiling { expected.push(doubt("Steam", steam)) }
    expect cautions_shown(tab) == expected
    go_through(tab, Detour.all[turn % Detour.all.size])
    expect cautions_shown(tab) == expected
    _ = counts_seen.add(expected.size)
  }

  expect counts_seen.size == 3
}
