// A press counts if it's let go where it began, and not if it slides off. That holds even when it
// ends an entry which moves its button.
import test_tabs { BoundingBox, BrowserTab, css }
import ./pointer { hold }
import ./steps { both_doubts, cautions_shown, enter, open_doubted, open_sized }

with test_tabs

// Presses the mouse in the box's middle, and lets go this far from there.
fn slide(tab: BrowserTab, box: BoundingBox, right: F64, down: F64) {
  mouse = hold(tab, box)
  mouse.move(right, down)
  mouse.let_go()
}

test "sliding off doesn't confirm the capacities or tick Reheat, and a click after typing lands" {
  set_time_limit(120s)
  tab = open_doubted()
  for down in [60.0, 200.0, -200.0] {
    slide(tab, tab.bounding_box("They're still right"), 0.0, down)
    expect cautions_shown(tab).size == 2
  }

  slide(tab, tab.bounding_box("Reheat"), 0.0, -60.0)
  expect not tab.is_checked("Reheat")
  tab.type("Water heat capacity", "5.5")
  tab.click("They're still right")
  expect tab.value("Water heat capacity") == "5.500" and cautions_shown(tab).is_empty()
}

// At this width a caution moves every button but the toolbar's. One design is kept.
fn open_with_every_button(has_touch: Bool = false, browser: Str = "tab") -> BrowserTab {
  tab = open_sized(1200, 3000, has_touch: has_touch, browser: browser)
  for button in ["Use the least flow", "Keep this design"] { tab.click(button) }
  tab
}

test "no button does anything if a press slides off it, in any direction" {
  set_time_limit(240s)
  (right, down) = each((1.0, 0.0), (-1.0, 0.0), (0.0, 1.0), (0.0, -1.0))
  tab = open_with_every_button()
  enter(tab, "Boiling point", "320")
  before = tab.screen()
  for box in tab.bounding_boxes(css("button:enabled, .switch")) {
    slide(tab, box, right * (box.width / 2.0 + 8.0), down * (box.height / 2.0 + 8.0))
    expect tab.screen() == before
  }
}

type Press = click | tap | slide_up | slide_down

// The entry raises a caution, and enables the buttons that were disabled.
fn screen_after(press: Press, button: Str, is_entered_first: Bool) -> Text {
  tab = open_with_every_button(has_touch: press == :tap, browser: "{is_entered_first}")
  tab.type("Boiling point", "320")
  if is_entered_first { tab.press("enter") }
  box = tab.bounding_box(css(button))
  match press {
    :click | :tap => hold(tab, box, is_finger: press == :tap).let_go()
    :slide_up | :slide_down if is_entered_first => {}
    :slide_up => slide(tab, box, 0.0, -60.0)
    :slide_down => slide(tab, box, 0.0, 60.0)
  }

  tab.screen()
}

test "a press that ends an entry does what it would after Enter, and nothing more if it slides off" {
  set_time_limit(480s)
  button = each(
    ".advice button",
    ".switch",
    ".clock button",
    ".chapter > header > button",
    "[aria-label='Open design 1']",
    "[aria-label='Remove design 1']",
  )
  press = Press.all[each(0..Press.all.size)]
  expect screen_after(press, button, false) == screen_after(press, button, true)
}

test "a button that's still disabled after the entry does nothing, and the entry is used" {
  set_time_limit(120s)
  is_finger = each(false, true)
  tab = open_sized(1200, 3000, has_touch: is_finger)
  enter(tab, "Salt minimum", "330")
  tab.type("Salt minimum", "340")
  hold(tab, tab.bounding_box(css(".clock button")), is_finger: is_finger).let_go()
  expect tab.value("Salt minimum") == "340.0" and tab.is_disabled("Run the night")
}

fn click_or_tap(tab: BrowserTab, has_touch: Bool, target: Str) {
  if has_touch { tab.tap(target) } else { tab.click(target) }
}

test "a click isn't lost when it ends an entry, and a caution moves its button" {
  set_time_limit(120s)
  has_touch = each(false, true)
  tab = open_sized(each(1400, 390), 4000, has_touch: has_touch)
  tab.type("Boiling point", "330")
  click_or_tap(tab, has_touch, "Use the least flow")
  expect tab.is_disabled("Use the least flow") and cautions_shown(tab) == both_doubts("324.7")
  tab.type("Water heat capacity", "5.5")
  click_or_tap(tab, has_touch, "They're still right")
  expect cautions_shown(tab).is_empty()
  tab.type("Boiling point", "320")
  click_or_tap(tab, has_touch, "Keep this design")
  expect tab.is_visible("This design is kept")
  tab.type("Boiling point", "330")
  click_or_tap(tab, has_touch, "Run the night")
  expect tab.is_visible("Pause")
}

test "a tick isn't lost when it ends an entry, and a caution or a refusal moves the box" {
  set_time_limit(120s)
  has_touch = each(false, true)
  tab = open_sized(390, 4000, has_touch: has_touch)
  for (typed, is_ticked) in [("330", true), ("hot", false)] {
    tab.type("Boiling point", typed)
    click_or_tap(tab, has_touch, "Reheat")
    expect tab.is_checked("Reheat") == is_ticked and tab.value("Boiling point") == "330.0"
  }
}
