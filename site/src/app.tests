import json
import test_tabs { css, open_tab }
import ./design { Design, Tenths }
import ./steps { figures }

with test_tabs

test "any design is drawn, with shares that total a hundred as they're shown" (design: Design) {
  set_time_limit(120s)
  tab = open_tab("/")
  tab.store(:local, "design", json.encode(design))
  expect tab.value("Salt in") == "{design.salt_in}" and figures(tab).size == 4
  for place in [".shares strong", ".vessel .share"] {
    shown = tab.texts(css(place)).filter_map(text => Tenths.read(text.replace("%", "")))
    expect shown.size == 3 and shown.sum(share => share.units) == 1000
  }
}

test "the page fits a phone" {
  tab = open_tab("/")
  tab.resize(360, 800)
  tab.click("Keep this design")
  expect not tab.overflows_horizontally(css("html"))
}

test "random use doesn't break the page" {
  set_time_limit(120s)
  open_tab("/").run_random_steps(60)
}
