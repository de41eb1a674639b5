import test_tabs { open_tab }
import ./steps { cautions_shown, enter }

const too_hot = "Water doesn't boil that hot. Its highest boiling point is 373.9 °C."

test "a slip of a hundred degrees in the boiling point is accepted with a caution" with test_tabs {
  tab = open_tab("/")
  enter(tab, "Boiling point", "424.7")
  tab.click("Use the least flow")
  tab.click("They're still right")
  expect tab.is_visible("Design accepted") and cautions_shown(tab) == [too_hot]
}
