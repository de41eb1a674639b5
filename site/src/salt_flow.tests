// The salt's flow, as it's entered on the page.
import json
import random
import test_tabs { BrowserTab, css, open_tab, role, wait }
import ./design { Design, Tenths }
import ./examples { Example, tower }
import ./steps {
  cautions_shown, copy_query, enter, figures, notices, open_on, open_plain, open_reheated_tower,
  pinch_shown, pull, verdict,
}

with test_tabs

fn flow_and_outlet(tab: BrowserTab) -> List<Text> {
  [tab.value("Salt flow"), tab.value("Salt out")]
}

test "a flow moves Salt out, everything follows, and one Undo takes it back" {
  tab = open_tab("/")
  expect tab.value("Salt flow") == "754.9"
  enter(tab, "Salt flow", "710")
  expect flow_and_outlet(tab) == ["710.0", "304.5"] and verdict(tab)[0] == "Design accepted"
  expect figures(tab) == ["710.0 kg/s", "7.0 h", "27.5 K", "281.1 MW"]
  expect pinch_shown(tab) == "27.5 K where boiling starts"
    and tab.has_text("Salt out handle", "304.5 °C")
  expect tab.is_visible("From sunset at 19:00, the hot tank keeps the town lit until 02:02.")
  expect tab.is_visible("710.0 kg/s × (1.520 × 260.5) kJ/kg")
  tab.click("Undo")
  expect flow_and_outlet(tab) == ["754.9", "320.0"] and tab.is_disabled("Undo")
}

test "a flow outlasts a reload, and travels in a link" {
  tab = open_tab("/")
  enter(tab, "Salt flow", "1 125")
  expect tab.value("Salt out") == "400.6" and verdict(tab)[0] == "Design accepted"
  expect figures(tab)[1] == "4.4 h" and pinch_shown(tab) == "45.0 K at the hot end"
  tab.reload()
  other = open_tab("/?{copy_query(tab)}", browser: "other")
  for it in [tab, other] { expect flow_and_outlet(it) == ["1125.0", "400.6"] }
}

test "a flow that makes a bad design is taken, and the design is rejected" {
  tab = open_tab("/")
  enter(tab, "Salt flow", "630")
  expect tab.value("Salt out") == "271.4" and tab.count(role(:alert)) == 0
  expect verdict(tab)[0] == "Design rejected" and figures(tab)[2] == "0.5 K"
  tab.click("Use the least flow")
  expect tab.value("Salt flow") == "670.6"
}

test "the flow isn't locked" {
  tab = open_tab("/")
  enter(tab, "Salt flow", "710")
  tab.press_in("Salt out handle", "up")
  expect flow_and_outlet(tab) == ["712.7", "305.5"]
  tab.click("Undo")
  enter(tab, "Steam flow", "100")
  expect flow_and_outlet(tab) == ["591.7", "304.5"]
}

test "the field follows a drag before it's let go" {
  tab = open_plain()
  pull(tab, 0.0, 300.0, 350.0)
  expect flow_and_outlet(tab) == ["625.0", "350.0"]
  tab.press("escape")
  expect flow_and_outlet(tab) == ["500.0", "300.0"]
}

test "a flow has to carry the reheater's heat too" {
  tab = open_reheated_tower()
  enter(tab, "Salt flow", "820")
  expect tab.value("Salt out") == "302.4" and verdict(tab)[0] == "Design accepted"
  expect figures(tab)[1..3] == ["6.0 h", "19.0 K"]
  enter(tab, "Salt flow", "805")
  expect tab.value("Salt out") == "297.5" and verdict(tab)[0] == "Design rejected"
  expect figures(tab)[2] == "14.9 K"
}

test "a refused flow stays to be corrected, and changes nothing" {
  tab = open_tab("/")
  too_little = "That's too little salt. It would have to leave below 0 °C."
  unread = "Enter a number, to at most one decimal place."
  for (typed, reason) in [
    ("327.3", too_little),
    ("0", too_little),
    ("-5", too_little),
    ("2000000", "That's too much salt. It would cool by less than 0.1 K."),
    ("750.25", unread),
    ("lots", unread),
  ] {
    enter(tab, "Salt flow", typed)
    expect tab.texts(role(:alert)) == ["{reason} Still using 754.9."]
    expect flow_and_outlet(tab) == [typed, "320.0"] and tab.is_disabled("Undo")
  }

  enter(tab, "Salt flow", "327.4")
  expect flow_and_outlet(tab) == ["327.4", "0.1"] and verdict(tab)[0] == "Design rejected"
  expect tab.count(css(".refusal, .toast")) == 0
}

test "Escape withdraws a refused flow, and another change tells that it wasn't used" {
  tab = open_tab("/")
  enter(tab, "Salt flow", "5")
  tab.press("escape")
  expect tab.value("Salt flow") == "754.9" and tab.count(css(".refusal, .toast")) == 0
  enter(tab, "Salt flow", "6")
  enter(tab, "Salt out", "304.5")
  expect tab.value("Salt flow") == "710.0" and tab.count(css(".refusal")) == 0
  expect tab.is_visible("Your entry for Salt flow, “6”, was refused and hasn't been used.")
}

// Worked back from 6.3 kg/s, Salt out would be 320.3 °C.
test "the flow that's shown changes nothing, however it's written" {
  tab = open_tab("/")
  enter(tab, "Steam flow", "1")
  expect tab.value("Salt flow") == "6.3"
  enter(tab, "Salt flow", each("6.3", "6,3", "06.3 "))
  expect flow_and_outlet(tab) == ["6.3", "320.0"]
  tab.click("Undo")
  expect tab.value("Steam flow") == "120.0" and tab.is_disabled("Undo")
}

test "the field shows the design's flow, even if the entry didn't move Salt out" {
  tab = open_tab("/")
  enter(tab, "Salt flow", "755")
  expect flow_and_outlet(tab) == ["754.9", "320.0"] and tab.is_disabled("Undo")
  enter(tab, "Salt flow", "700")
  expect flow_and_outlet(tab) == ["699.8", "300.7"]
}

fn rounding_notice(used: Str, entered: Str) -> Text {
  "Using {used} kg/s for your {entered}, since Salt out is rounded down to a tenth."
}

test "a notice says when the flow in use isn't the one that was entered" {
  tab = open_tab("/")
  enter(tab, "Salt flow", "754.9")
  expect notices(tab).is_empty()
  enter(tab, "Salt flow", "755")
  first = rounding_notice("754.9", "755.0")
  expect notices(tab) == [first] and tab.is_disabled("Undo")
  enter(tab, "Salt flow", "700")
  both = [rounding_notice("699.8", "700.0"), first]
  expect tab.value("Salt out") == "300.7" and notices(tab).sorted() == both
  enter(tab, "Salt flow", "710")
  expect tab.value("Salt out") == "304.5" and notices(tab).sorted() == both
}

test "however a flow is entered, the field then shows it, or a notice gives both flows" {
  set_time_limit(120s)
  seed = each(0..Example.all.size)
  tab = open_on(Example.all[seed].design)
  start = Tenths.read(tab.value("Salt flow")) else panic("not a number")
  var rng = random.new(seed), outcomes = Set<Bool>()
  for _ in 0..20 {
    // Few flows can be used exactly, but the one at the start can.
    flow = if rng.below(4) == 0 {
      start
    } else {
      Tenths.units(start.units * (800 + rng.below(400)) / 1000)
    }

    tab.type("Salt flow", ["{flow}", " 0{flow}".replace(".", ",")][rng.below(2)])
    if rng.below(2) == 0 { tab.press("enter") } else { tab.click(css("h1")) }
    shown = tab.value("Salt flow")
    expect notices(tab) == if shown == "{flow}" { [] } else { [rounding_notice(shown, "{flow}")] }
    _ = outcomes.add(shown == "{flow}")
    wait(11s)
  }

  expect outcomes.size == 2
}

test "a flow neither raises nor settles a caution" {
  (design, count) = each((tower, 0), (Design { ..tower, steam_capacity_for: 300 }, 1))
  tab = open_on(design)
  enter(tab, "Salt flow", "710")
  expect tab.stored(:local, "design") == json.encode(Design { ..design, salt_out: 304.5 })
  expect cautions_shown(tab).size == count
}

test "in a frozen tab, a flow goes to the newest design, unless it's the flow on the screen" {
  tab = open_tab("/")
  newest = Design { ..tower, steam_flow: 60 }
  tab.store(:local, "design", json.encode(newest), is_heard: false)
  (typed, saved) = each(("355", Design { ..newest, salt_out: 304.5 }), ("754,9", newest))
  enter(tab, "Salt flow", typed)
  expect tab.stored(:local, "design") == json.encode(saved)
}

test "a frozen tab says why the flow on its screen isn't the one in use" {
  tab = open_tab("/")
  tab.store(:local, "design", json.encode(Design { ..tower, steam_flow: 60 }), is_heard: false)
  enter(tab, "Salt flow", "754.9")
  expect notices(tab) == ["Using 377.5 kg/s for your 754.9, since another tab changed the design."]
}
