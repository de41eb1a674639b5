import test_tabs { role, wait }
import ./steps { figures, open_plain }

with test_tabs

test "each example is accepted, has flow to save, and can be undone" {
  tab = open_plain()
  for example in Example.all {
    tab.click("Examples")
    tab.click(example.title)
    expect tab.value("Salt in") == "{example.design.salt_in}"
    expect tab.is_visible("Design accepted") and tab.is_enabled("Use the least flow")
    tab.click("Undo")
    expect figures(tab)[0] == "500.0 kg/s"
  }
}

test "the keyboard can find out what the toolbar's icons do" {
  tab = open_plain()
  for key in ["up", "up", "ctrl+z"] { tab.press_in("Salt in handle", key) }
  tab.focus("Copy link")
  for name in ["Undo", "Redo"] {
    tab.press("tab")
    wait(1s)
    expect tab.texts(role(:tooltip)) == [name]
  }
}
