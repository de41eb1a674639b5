// What the page tests have in common.
import test_tabs { BrowserTab, css, open_tab }
import ./samples { plain }
import ./setting { Setting }

pub fn enter(tab: BrowserTab, label: Str, text: Str) {
  tab.type(label, text)
  tab.press("enter")
}

// Opens the page, and types in the design that samples.tests works out by hand.
pub fn open_plain() -> BrowserTab {
  tab = open_tab("/")
  for setting in Setting.all {
    enter(tab, setting.label, setting.format(setting.value_in(plain)))
  }

  tab
}

pub fn figures(tab: BrowserTab) -> List<Text> { tab.texts(css(".figures .value")) }

pub fn verdict(tab: BrowserTab) -> List<Text> { tab.texts(css(".verdict h2, .verdict p")) }
