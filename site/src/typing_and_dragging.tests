// A drag that starts while a field has typing in it.
import json
import test_tabs { role }
import ./axis { Axis }
import ./design { Design }
import ./drag { Drag, Grip }
import ./entry
import ./examples { reheated_tower }
import ./pointer { hold_grip }
import ./samples { grips }
import ./setting { Setting }
import ./steps { figures, open_sized, verdict }

with test_tabs

test "what's typed is entered before a finger drags, and each is a step of Undo" {
  tab = open_sized(1400, 1000, has_touch: true)
  tab.type("Salt flow", "630")
  steam = hold_grip(tab, :end(:steam_out), is_finger: true)
  steam.rise_degrees(-20.0, 425.0)
  steam.let_go()
  expect tab.value("Steam out") == "500.0" and tab.value("Salt out") == "271.4"
  expect verdict(tab)[0] == "Design rejected"
  expect figures(tab)[0] == "610.2 kg/s" and figures(tab)[2] == "2.2 K"
  tab.tap("Undo")
  expect tab.value("Steam out") == "520.0" and tab.value("Salt flow") == "630.0"
  tab.tap("Undo")
  expect tab.value("Salt out") == "320.0" and tab.is_disabled("Undo")

  tab.type("Salt out", "280")
  line = hold_grip(tab, :salt_line, is_finger: true)
  line.rise_degrees(-20.0, 425.0)
  line.let_go()
  expect tab.value("Salt in") == "545.0" and tab.value("Salt out") == "260.0"
}

test "a ring follows the mouse after typing, and Escape cancels only the drag" {
  is_canceled = each(false, true)
  tab = open_sized(1400, 1000)
  tab.type("Hot tank holds", "20000")
  ring = hold_grip(tab, :end(:salt_out))
  ring.rise(40.0)
  expect tab.value("Salt out") == "353.0"
  if is_canceled { tab.press("escape") }
  ring.let_go()
  expect verdict(tab)[0] == "Design accepted"
  expect [tab.value("Salt out")] + figures(tab)[..2]
    == if is_canceled { ["320.0", "754.9 kg/s", "7.3 h"] } else { ["353.0", "872.4 kg/s", "6.3 h"] }
}

test "an entry that a drag ends may be refused, and canceling the drag doesn't hide that" {
  (is_finger, key) = (each(false, true), each("escape", "ctrl+z"))
  tab = open_sized(1400, 1000, has_touch: is_finger)
  tab.type("Salt minimum", "350.25")
  canceled = hold_grip(tab, :end(:salt_out), is_finger: is_finger)
  tab.press(key)
  canceled.rise(40.0)
  canceled.let_go()
  expect tab.value("Salt out") == "320.0"
    and tab.texts(role(:alert))
      == ["Enter a number, to at most one decimal place. Still using 270.0."]

  hold_grip(tab, :end(:salt_out), is_finger: is_finger).rise(40.0)
  expect tab.is_visible("Your entry for Salt minimum, “350.25”, was refused and hasn't been used.")
}

data Entry { label: Text, typed: Text, gives: Design }

// A grip follows Salt flow, the fields that it moves, and its share of the others.
fn entries_before(grip: Grip) -> List<Entry> {
  var entries: List<Entry> = [
    Entry { label: "Salt flow", typed: "950", gives: entry.enter_flow(reheated_tower, "950") },
  ]
  for i, setting in Setting.all {
    is_moved = grip == :end(setting) or (grip == :salt_line and setting is :salt_in | :salt_out)
    if not is_moved and grips[i % grips.size] != grip { continue }
    value = (setting.value_in(reheated_tower) else panic("it has every number")) * 103 / 100
    gives = setting.set_in(reheated_tower, value)
    entries.push(Entry { label: setting.label, typed: setting.format(value), gives })
  }

  entries
}

test "whatever is typed and then grabbed, the drag goes on from the entry, as a step of its own" {
  set_time_limit(240s)
  (is_finger, grip) = (each(false, true), grips[each(0..grips.size)])
  tab = open_sized(1400, 1000, has_touch: is_finger)
  tab.store(:local, "design", json.encode(reheated_tower))
  for it in entries_before(grip) {
    tab.type(it.label, it.typed)
    pointer = hold_grip(tab, grip, is_finger: is_finger)
    span = Axis.around(it.gives).span()
    pointer.rise_degrees(-20.0, span)
    pointer.let_go()
    dragged = Drag { grip, pointer: 0, start: it.gives, start_y: 0.0, rise: -20.0 / span }.design()
    for design in [dragged, it.gives] {
      expect tab.stored(:local, "design") == json.encode(design)
      tab.press("ctrl+z")
    }

    expect tab.stored(:local, "design") == json.encode(reheated_tower) and tab.is_disabled("Undo")
  }
}
