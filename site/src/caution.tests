import test_tabs { css, open_tab }
import ./steps { cautions_shown, enter, figures }

const too_hot = "Water doesn't boil that hot. Its highest boiling point is 373.9 °C."

test "a slip of a hundred degrees in the boiling point is accepted with a caution" with test_tabs {
  tab = open_tab("/")
  enter(tab, "Boiling point", "424.7")
  tab.click("Use the least flow")
  tab.click("They're still right")
  expect tab.is_visible("Design accepted") and cautions_shown(tab) == [too_hot]
}

test "the caution begins above 373.9 °C, and can't be confirmed away" with test_tabs {
  tab = open_tab("/")
  enter(tab, "Boiling point", "373.9")
  tab.click("They're still right")
  expect tab.is_visible("Design accepted") and figures(tab)[0] == "782.0 kg/s"
  expect cautions_shown(tab).is_empty()

  enter(tab, "Boiling point", "374")
  expect cautions_shown(tab).size == 3 and cautions_shown(tab)[0] == too_hot
  tab.click("They're still right")
  expect tab.is_visible("Design accepted") and figures(tab)[0] == "782.1 kg/s"
  expect cautions_shown(tab) == [too_hot] and not tab.is_visible("They're still right")
  tab.click("Keep this design")
  expect tab.is_visible("This design is kept") and tab.texts(css("tbody .mark")) == ["Caution"]
}
