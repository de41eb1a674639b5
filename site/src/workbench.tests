import json
import test_tabs { open_tab }
import ./samples { plain, uneven }
import ./steps { enter, figures, open_plain, point_at, pull }

with test_tabs

test "a whole drag is one step to undo and redo, and a click is none" {
  tab = open_plain()
  pull(tab, 0.0, 300.0, 320.0)
  point_at(tab, 0.0, 350.0)
  tab.pointer_up()
  tab.click("Salt in handle")
  tab.press("ctrl+z")
  expect tab.value("Salt out") == "300.0"
  tab.click("Redo")
  expect tab.value("Salt out") == "350.0" and tab.is_disabled("Redo")
}

test "the design outlasts a reload" {
  tab = open_plain()
  enter(tab, "Steam flow", "50")
  tab.reload()
  expect figures(tab) == ["250.0 kg/s", "10.0 h", "50.0 K", "100.0 MW"]
}

test "a saved design that's out of order is set aside" {
  tab = open_plain()
  text = tab.stored(:local, "design") else panic("nothing was saved")
  tab.store(:local, "design", text.replace("550.0", "100.0"))
  tab.reload()
  expect tab.value("Salt in") == "565.0"
}

test "the page still works when it can't save" {
  tab = open_plain()
  tab.set_storage_full(true)
  enter(tab, "Steam flow", "1000")
  expect figures(tab)[0] == "5000.0 kg/s"
  enter(tab, "Salt out", "350")
  expect figures(tab)[0] == "6250.0 kg/s"
  tab.click("Undo")
  expect figures(tab)[0] == "5000.0 kg/s"
}

test "neither a drag nor Undo erases what another tab does meanwhile" {
  first = open_plain()
  enter(first, "Salt minimum", "230")
  expect first.is_enabled("Undo")
  second = open_tab("/")
  pull(first, 0.0, 300.0, 350.0)
  enter(second, "Steam flow", "50")
  first.pointer_up()
  expect figures(first)[0] == "250.0 kg/s" and figures(second)[0] == "250.0 kg/s"
  expect first.is_disabled("Undo")
}

test "Undo in the middle of a drag takes back just the drag" {
  tab = open_plain()
  enter(tab, "Steam flow", "50")
  pull(tab, 0.0, 300.0, 350.0)
  expect tab.value("Salt out") == "350.0"
  tab.press("ctrl+z")
  tab.pointer_up()
  expect tab.value("Salt out") == "300.0" and tab.value("Steam flow") == "50.0"
}

test "an arrow key in the middle of a drag goes on from its preview, and ends it" {
  tab = open_plain()
  pull(tab, 0.0, 300.0, 350.0)
  tab.press_in("Salt out handle", "up")
  point_at(tab, 0.0, 400.0)
  tab.pointer_up()
  expect tab.value("Salt out") == "351.0"
  tab.click("Undo")
  expect tab.value("Salt out") == "300.0" and tab.is_disabled("Undo")
}

test "the keys undo and redo in order, and a new change leaves nothing to redo" {
  tab = open_plain()
  tab.press_in("Salt in handle", "up")
  for (key, salt_in) in [
    ("up", "552.0"), ("ctrl+z", "551.0"), ("ctrl+z", "550.0"), ("ctrl+shift+z", "551.0"),
    ("pageup", "561.0"), ("ctrl+shift+z", "561.0"), ("ctrl+z", "551.0"),
  ] {
    tab.press(key)
    expect tab.value("Salt in") == salt_in
  }

  tab.reload()
  expect tab.value("Salt in") == "551.0"
}

test "a tab that was frozen doesn't put its old numbers back over newer ones" {
  tab = open_plain()
  tab.store(:local, "design", json.encode(Design { ..plain, salt_minimum: 280 }), is_heard: false)
  enter(tab, "Salt in", "560")
  tab.reload()
  expect tab.value("Salt in") == "560.0" and tab.value("Salt minimum") == "280.0"
}

type Step = entry | pressure | arrow | least_flow | undo | redo | drag

// Another tab saves the uneven design just before the step. For a drag, that's before it's let go.
fn saved_after(step: Step, is_heard: Bool) -> Text? {
  tab = open_tab("/", browser: if is_heard { "awake" } else { "frozen" })
  tab.store(:local, "design", json.encode(plain))
  for key in ["up", "down", "up", "ctrl+z"] { tab.press_in("Water in handle", key) }
  if step == :drag { pull(tab, 0.0, 300.0, 350.0) }
  tab.store(:local, "design", json.encode(uneven), is_heard: is_heard)
  match step {
    :entry => enter(tab, "Salt in", "560")
    :pressure => tab.type("Pressure", "40 bar")
    :arrow => tab.press("up")
    :least_flow => tab.click("Use the least flow")
    :undo => tab.press("ctrl+z")
    :redo => tab.press("ctrl+shift+z")
    :drag => tab.pointer_up()
  }

  tab.stored(:local, "design")
}

test "a step saves the same design, whether or not the tab heard of another's work" {
  set_time_limit(120s)
  step = Step.all[each(0..Step.all.size)]
  expect saved_after(step, false) == saved_after(step, true)
}
