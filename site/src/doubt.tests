// A heat capacity that belongs to another boiling point, as the page shows it.
import json
import random
import test_tabs { BrowserTab, css, open_tab }
import ./design { Design }
import ./examples { tower }
import ./steps {
  both_doubts, cautions_shown, copy_query, doubt, enter, figures, marked_fields, open_example,
  stored_list,
}

with test_tabs

test "a new pressure puts both capacities in doubt, and the design is still accepted" {
  tab = open_tab("/")
  tab.type("Pressure", "160 bar")
  tab.click("Use the least flow")
  expect tab.is_visible("Design accepted") and tab.value("Salt out") == "291.1"
  expect figures(tab) == ["610.6 kg/s", "8.1 h", "15.0 K", "254.2 MW"]
  expect cautions_shown(tab) == both_doubts("324.7")
  tab.reload()
  for other in [tab, open_tab("/"), open_tab("/?{copy_query(tab)}", browser: "friend")] {
    expect cautions_shown(other) == both_doubts("324.7") and figures(other)[0] == "610.6 kg/s"
  }
}

test "entering a capacity settles just that one" {
  tab = open_tab("/")
  tab.type("Pressure", "160 bar")
  tab.click("Use the least flow")
  expect marked_fields(tab) == ["Water heat capacity", "Steam heat capacity"]
  enter(tab, "Water heat capacity", "5.73")
  expect cautions_shown(tab) == [doubt("Steam", "324.7")]
  expect marked_fields(tab) == ["Steam heat capacity"]
  expect tab.texts(css(".doubted > .doubt")) == ["In doubt at this boiling point"]
  enter(tab, "Steam heat capacity", "4.49")
  expect tab.count(css(".caution, .doubted, .doubt")) == 0 and tab.is_visible("Design rejected")
  expect figures(tab)[0] == "660.9 kg/s" and figures(tab)[2] == "13.7 K"
  tab.click("Use the least flow")
  expect figures(tab)[..2] == ["665.0 kg/s", "7.5 h"] and tab.value("Salt out") == "292.8"
}

test "typing the same capacity again settles it, and passing through its field doesn't" {
  key = each("enter", "tab")
  tab = open_tab("/")
  tab.type("Pressure", "160 bar")
  tab.press_in("Water heat capacity", key)
  tab.type("Water heat capacity", "5.390")
  for it in ["escape", key] { tab.press(it) }
  expect cautions_shown(tab) == both_doubts("324.7")
  tab.type("Water heat capacity", "5.390")
  tab.press(key)
  expect cautions_shown(tab) == [doubt("Steam", "324.7")]
}

test "a capacity that was retyped before the pressure changed isn't settled by passing through" {
  tab = open_tab("/")
  enter(tab, "Water heat capacity", "5.390")
  tab.type("Pressure", "160 bar")
  tab.press_in("Water heat capacity", "tab")
  expect cautions_shown(tab) == both_doubts("324.7")
}

test "confirming is one step of Undo, and going back to the old pressure needs none" {
  tab = open_tab("/")
  tab.type("Pressure", "60 bar")
  doubted = figures(tab)
  expect cautions_shown(tab) == both_doubts("324.7") and doubted[0] == "849.2 kg/s"
  for target in ["They're still right", "Redo"] {
    tab.click(target)
    expect cautions_shown(tab).is_empty() and figures(tab) == doubted
    tab.click("Undo")
    expect cautions_shown(tab) == both_doubts("324.7") and figures(tab) == doubted
  }

  tab.type("Pressure", "120 bar")
  expect cautions_shown(tab).is_empty() and figures(tab)[0] == "754.9 kg/s"
  expect tab.stored(:local, "design") == json.encode(tower)
}

test "confirmed capacities belong to the new boiling point" {
  tab = open_tab("/")
  tab.type("Pressure", "60 bar")
  tab.click("They're still right")
  tab.type("Pressure", "120 bar")
  expect cautions_shown(tab) == both_doubts("275.6") and figures(tab)[0] == "754.9 kg/s"
  open_example(tab, :power_tower)
  expect cautions_shown(tab).is_empty()
}

test "a design that's in doubt can be kept, and run through the night" {
  tab = open_tab("/")
  tab.type("Pressure", "160 bar")
  tab.click("Keep this design")

  // 18,000 t at 682.5 kg/s lasts 7 hours and 19 minutes.
  expect tab.is_visible("From sunset at 19:00, the hot tank keeps the town lit until 02:19.")
  expect tab.is_visible("This design is kept") and cautions_shown(tab) == both_doubts("324.7")
}

test "work that was saved before there was doubt opens with none" {
  saved = `{"salt_in":565.0,"salt_out":320.0,"salt_capacity":1.520,"salt_minimum":270.0,`
    + `"hot_tank":18000,"water_in":245.0,"boiling_point":347.4,"steam_out":520.0,`
    + `"water_capacity":5.390,"latent_heat":931.1,"steam_capacity":3.680,"steam_flow":120.0,`
    + `"minimum_pinch":15.0}`
  tab = open_tab("/")
  slot = each("design", "shortlist", "earlier")
  tab.store(:local, slot, if slot == "design" { saved } else { stored_list([saved]) })
  tab.reload()
  if slot == "shortlist" { tab.click("Open design 1") }
  if slot == "earlier" {
    tab.click("Earlier designs")
    tab.click(css("[role=menuitem]:first-of-type"))
  }

  expect figures(tab)[0] == "682.6 kg/s" and cautions_shown(tab).is_empty()
  tab.type("Pressure", "120 bar")
  expect cautions_shown(tab) == both_doubts("347.4")
}

test "a tab that was frozen confirms only the numbers that it showed" {
  tab = open_tab("/")
  enter(tab, "Boiling point", "300")
  shown = tower.boiling_at(300)
  (newer, is_confirmed) = each(
    (Design { ..shown, hot_tank: 9000 }, true),
    (Design { ..shown, steam_capacity: 9 }, false),
    (shown.boiling_at(350), false),
  )
  tab.store(:local, "design", json.encode(newer), is_heard: false)
  tab.click("They're still right")
  expect tab.stored(:local, "design")
    == json.encode(if is_confirmed { newer.confirmed() } else { newer })
  expect cautions_shown(tab).is_empty() == is_confirmed
}

test "a capacity that's entered in a frozen tab belongs to the boiling point that it showed" {
  tab = open_tab("/")
  tab.store(:local, "design", json.encode(tower.boiling_at(300).confirmed()), is_heard: false)
  enter(tab, "Water heat capacity", "5.5")
  expect tab.value("Boiling point") == "300.0" and cautions_shown(tab) == [doubt("Water", "324.7")]
}

// What can be done to a design without settling a doubt, or raising one.
type Detour = ends | least_flow | refusal | undo | redo | reload | link | earlier | kept

fn go_through(tab: BrowserTab, detour: Detour) {
  match detour {
    :ends => for end in ["Water in", "Steam out"] { tab.press_in("{end} handle", "down") }
    :least_flow => {
      tab.click("Use the least flow")
      enter(tab, "Salt out", "350")
    }
    :refusal => {
      enter(tab, "Water heat capacity", "99")
      for key in ["escape", "tab"] { tab.press(key) }
    }
    :undo => {
      open_example(tab, :factory)
      tab.click("Undo")
    }
    :redo => {
      tab.press_in("Salt in handle", "up")
      for target in ["Undo", "Redo"] { tab.click(target) }
    }
    :reload => tab.reload()
    :link => {
      query = copy_query(tab)
      open_example(tab, :factory)
      tab.visit("/?{query}")
    }
    :earlier => {
      tab.press_in("Salt in handle", "up")  // An example wouldn't be listed.
      open_example(tab, :factory)
      tab.click("Earlier designs")
      tab.click(css("[role=menuitem]:first-of-type"))
    }
    :kept => {
      tab.click("Keep this design")
      open_example(tab, :factory)
      for target in ["Open design 1", "Remove design 1"] { tab.press_in(target, "enter") }
    }
  }
}

test "however a design is reached, each capacity is doubted away from its own boiling point" {
  set_time_limit(240s)
  tab = open_tab("/")
  var rng = random.new(1), boiling = "324.7", water = "324.7", steam = "324.7"
  var counts_seen = Set<Int>()
  for turn in 0..5 * Detour.all.size {
    (pressure, boiling_point) =
      [("60 bar", "275.6"), ("120 bar", "324.7"), ("160 bar", "347.4")][rng.below(3)]
    match rng.below(7) {
      0 | 1 => {
        tab.type("Pressure", pressure)
        boiling = boiling_point
      }
      2 | 3 => {
        enter(tab, "Boiling point", boiling_point)
        boiling = boiling_point
      }
      4 => {
        enter(tab, "Water heat capacity", ["5.390", "5.73"][rng.below(2)])
        water = boiling
      }
      5 => {
        enter(tab, "Steam heat capacity", ["3.680", "4.49"][rng.below(2)])
        steam = boiling
      }
      else => if water != boiling or steam != boiling {
        tab.click("They're still right")
        (water, steam) = (boiling, boiling)
      }
    }

    var expected = List<Text>()
    if water != boiling { expected.push(doubt("Water", water)) }
    if steam != boiling { expected.push(doubt("Steam", steam)) }
    expect cautions_shown(tab) == expected
    go_through(tab, Detour.all[turn % Detour.all.size])
    expect cautions_shown(tab) == expected
    _ = counts_seen.add(expected.size)
  }

  expect counts_seen.size == 3
}
