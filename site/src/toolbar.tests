import json
import test_tabs { BrowserTab, css, open_tab, role, wait }
import ./design { Design }
import ./samples { plain, uneven }
import ./steps {
  copy_query, earlier_entries, enter, figures, open_example, open_plain, stored_list,
}

with test_tabs

test "each example is accepted, has flow to save, and can be undone" {
  tab = open_plain()
  for example in Example.all {
    tab.click("Examples")
    tab.click(example.title)
    expect tab.value("Salt in") == "{example.design.salt_in}"
    expect tab.is_visible("Design accepted") and tab.is_enabled("Use the least flow")
    tab.click("Undo")
    expect figures(tab)[0] == "500.0 kg/s"
  }
}

test "the keyboard can find out what the toolbar's icons do" {
  tab = open_plain()
  for key in ["up", "up", "ctrl+z"] { tab.press_in("Salt in handle", key) }
  tab.focus("Copy link")
  for name in ["Undo", "Redo"] {
    tab.press("tab")
    wait(1s)
    expect tab.texts(role(:tooltip)) == [name]
  }
}

fn leave_behind(tab: BrowserTab, salt_minimum: Str) {
  enter(tab, "Salt minimum", salt_minimum)
  open_example(tab, :power_tower)
}

fn clear(tab: BrowserTab) {
  tab.click("Earlier designs")
  tab.click("Clear earlier designs")
}

fn minimums(tab: BrowserTab) -> List<Text> {
  earlier_entries(tab).map(it => Text(it.cut_text("Salt minimum ").1 else panic("no minimum")))
}

test "earlier designs can be cleared, and put back in their order" {
  tab = open_tab("/")
  for minimum in ["280", "290"] { leave_behind(tab, minimum) }
  clear(tab)
  expect tab.is_disabled("Earlier designs") and tab.is_focused("Examples")
  tab.click("Put them back")
  expect minimums(tab) == ["290.0 °C", "280.0 °C"]
  clear(tab)
  tab.reload()
  expect tab.is_disabled("Earlier designs")
}

test "putting them back doesn't lose a design that was replaced since" {
  tab = open_tab("/")
  leave_behind(tab, "280")
  clear(tab)
  leave_behind(tab, "300")
  tab.click("Put them back")
  expect minimums(tab) == ["300.0 °C", "280.0 °C"]
}

test "a frozen tab puts back all that it cleared, even what it hadn't heard of" {
  tab = open_tab("/")
  leave_behind(tab, "280")
  newer = stored_list([json.encode(plain)])
  tab.store(:local, "earlier", newer, is_heard: false)
  clear(tab)
  tab.click("Put them back")
  expect tab.stored(:local, "earlier") == newer
}

test "opening a friend's link in a new tab doesn't lose one's own design" {
  query = copy_query(open_plain())
  own = open_tab("/", browser: "friend")
  enter(own, "Salt in", "580")
  open_tab("/?{query}", browser: "friend").close()
  expect own.value("Salt in") == "550.0" and own.is_disabled("Undo")
  own.click("Earlier designs")
  own.click("Salt 580.0 → 320.0, water 245.0 → 520.0 °C, 711.4 kg/s")
  expect own.value("Salt in") == "580.0"
}

type Replacement = link | example | kept

test "a design can be had back after a reload, however it was replaced" {
  set_time_limit(120s)
  ways = [Replacement.all[each(0..3)], Replacement.all[each(0..3)]]
  query = copy_query(open_plain())
  tab = open_tab("/", browser: "friend")
  tab.click("Keep this design")

  // A rejected design is work too, and it can't be kept.
  own = json.encode(Design { ..uneven, salt_minimum: 400 })
  tab.store(:local, "design", own)
  for way in ways {
    match way {
      :link => tab.visit("/?{query}")
      :example => open_example(tab, :factory)
      :kept => tab.click("Open design 1")
    }

    enter(tab, "Steam flow", "50")
    tab.reload()
  }

  tab.click("Earlier designs")
  expect tab.count(css("[role=menuitem] .summary")) == 2
  tab.click(css("[role=menuitem]", showing: "Salt 546.4"))
  expect tab.stored(:local, "design") == own
}
