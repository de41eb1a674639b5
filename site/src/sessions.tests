// Whole sessions, each in a new browser. The first is the example in README.md.
import test_tabs { BrowserTab, css, open_tab, role, wait }
import ./pointer { hold_grip }
import ./steps {
  both_doubts, cautions_shown, copy_query, enter, figures, notices, open_doubted, open_example,
  open_sized, verdict,
}

with test_tabs

fn open_tower() -> BrowserTab { open_sized(1400, 1000) }

// The verdict, the flow, the hours and the pinch.
fn outcome(tab: BrowserTab) -> List<Text> { [verdict(tab)[0]] + figures(tab)[..3] }

test "the least flow makes the power tower's tank last longer, with the same shares" {
  tab = open_tower()
  expect outcome(tab) == ["Design accepted", "754.9 kg/s", "6.6 h", "40.2 K"]
  expect tab.texts(css(".shares strong")) == ["18.3%", "51.0%", "30.7%"]
  tab.click("Use the least flow")
  expect tab.value("Salt out") == "289.2"
  expect outcome(tab) == ["Design accepted", "670.6 kg/s", "7.4 h", "15.0 K"]
  expect tab.texts(css(".shares strong")) == ["18.3%", "51.0%", "30.7%"]
  expect tab.is_visible("From sunset at 19:00, the hot tank keeps the town lit until 02:27.")
}

test "switching to another tab cancels a drag" {
  tab = open_tower()
  ring = hold_grip(tab, :end(:salt_out))
  ring.rise(40.0)
  expect tab.value("Salt out") == "353.0"
  tab.hide()
  tab.show()
  ring.let_go()
  expect tab.value("Salt out") == "320.0" and tab.is_disabled("Undo")
}

test "Redo in the middle of a drag cancels the drag, and then redoes" {
  tab = open_tower()
  enter(tab, "Hot tank holds", "20000")
  tab.click("Undo")
  ring = hold_grip(tab, :end(:salt_out))
  ring.rise(40.0)
  expect tab.value("Salt out") == "353.0"
  tab.press("ctrl+shift+z")
  ring.let_go()
  expect tab.value("Salt out") == "320.0" and tab.value("Hot tank holds") == "20000"
  expect figures(tab)[1] == "7.3 h" and tab.is_disabled("Redo")
}

test "moving the time of night stops a running clock" {
  tab = open_tower()
  tab.click("Run the night")
  wait(300ms)
  expect tab.is_visible("Pause")
  tab.type("Time of night", "120")
  wait(2s)
  expect tab.texts(css("time")) == ["21:00"] and tab.is_visible("Run the night")
  expect tab.texts(css(".tank text")) == ["Cold tank, 5,435 t", "Hot tank, 12,565 t"]
}

test "an address may have other keys, and a link may tie a capacity to its own boiling point" {
  tab = open_tower()
  enter(tab, "Salt out", "300")
  tab.visit("/?from=newsletter")
  expect figures(tab)[0] == "697.9 kg/s" and notices(tab).is_empty()
  query = copy_query(tab)
  expect notices(tab) == ["Copied a link to this design."]
  for i, edited in ["from=newsletter&{query}&x=1", "water_capacity_for=324.7&{query}"] {
    friend = open_tab("/?{edited}", browser: "friend {i}")
    expect figures(friend)[0] == "697.9 kg/s" and cautions_shown(friend).is_empty()
  }
}

test "a pressure that moves Steam out and raises both cautions is one step of Undo" {
  tab = open_tower()
  open_example(tab, :factory)
  tab.type("Pressure", "160 bar")
  expect notices(tab) == ["Steam out moved with the boiling point, to 347.4 °C."]
  expect outcome(tab) == ["Design accepted", "110.4 kg/s", "12.5 h", "16.3 K"]
  expect cautions_shown(tab) == both_doubts("212.4")
  tab.click("Undo")
  expect tab.value("Steam out") == "300.0" and figures(tab)[0] == "143.5 kg/s"
  expect cautions_shown(tab).is_empty()
}

test "a small rig's advice can name the flow that's shown, and only the least flow mends it" {
  tab = open_tower()
  enter(tab, "Steam flow", "1")
  enter(tab, "Salt out", "289")
  rejected = outcome(tab)
  expect rejected[..2] == ["Design rejected", "5.6 kg/s"] and rejected[3] == "14.9 K"
  expect tab.is_visible("The pinch needs at least 5.6 kg/s, which would last 894.7 h.")
  enter(tab, "Salt flow", "5.6")
  expect tab.value("Salt out") == "289.0" and outcome(tab) == rejected and notices(tab).is_empty()
  tab.click("Use the least flow")
  expect tab.value("Salt out") == "289.2" and outcome(tab)[..2] == ["Design accepted", "5.6 kg/s"]
}

test "Ctrl+Z takes back the typing, then the refused entry, and then the design's last change" {
  tab = open_doubted()
  water = "Water heat capacity"
  enter(tab, water, "5730")
  tab.type(water, "5.7")
  for (text, refusals, salt_out, flow) in [
    ("5730", 1, "291.1", "610.6 kg/s"),
    ("5.390", 0, "291.1", "610.6 kg/s"),
    ("5.390", 0, "320.0", "682.6 kg/s"),
  ] {
    tab.press("ctrl+z")
    expect tab.value(water) == text and tab.count(role(:alert)) == refusals
    expect tab.value("Salt out") == salt_out and figures(tab)[0] == flow
    expect cautions_shown(tab) == both_doubts("324.7") and tab.is_focused(water)
  }
}
