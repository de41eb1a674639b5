import test_tabs
import ./steps { figures, open_plain }

with test_tabs

test "each example is accepted, has flow to save, and can be undone" {
  tab = open_plain()
  for example in Example.all {
    tab.click("Examples")
    tab.click(example.title)
    expect tab.value("Salt in") == "{example.design.salt_in}"
    expect tab.is_visible("Design accepted") and tab.is_enabled("Use the least flow")
    tab.click("Undo")
    expect figures(tab)[0] == "500.0 kg/s"
  }
}
