import test_tabs { BrowserTab, css, in_row, open_tab, wait }
import ./steps { enter, kept_flows, open_plain, open_uneven }

with test_tabs

fn open_with_two_kept() -> BrowserTab {
  tab = open_plain()
  tab.click("Keep this design")
  tab.click("Use the least flow")
  tab.click("Keep this design")
  tab
}

test "two designs are compared, and the first is opened again after a reload" {
  tab = open_with_two_kept()
  expect tab.is_disabled("This design is kept")
  tab.reload()
  cells = tab.texts(css("tbody tr > :not(:last-child)"))
  expect cells[..6]
    == ["1. Salt 550.0 → 300.0, water 200.0 → 460.0 °C", "50.0", "200.0", "500.0", "5.0", "1.95"]

  // The gaps are 50, 10, 190 and 90 K, so the size is 40 / 24.85 + 120 / 61.13 + 40 / 133.83.
  expect cells[7..] == ["10.0", "200.0", "416.7", "6.0", "3.87"]
  tab.click("Open design 1")
  expect tab.value("Salt out") == "300.0"
}

test "a rejected design can't be kept, even by editing what's saved" {
  tab = open_with_two_kept()
  enter(tab, "Salt out", "249.9")
  expect tab.is_disabled("A rejected design can't be kept")
  text = tab.stored(:local, "shortlist") else panic("nothing was saved")
  tab.store(:local, "shortlist", text.replace("250.0", "100.0"))
  tab.reload()
  expect kept_flows(tab).is_empty() and tab.is_visible("Compare designs")
}

test "a double click removes just one design, which can be put back" {
  tab = open_with_two_kept()

  // In a shorter window the page would scroll, and the second click would miss.
  tab.resize(1280, 2200)
  tab.double_click("Remove design 1")
  expect kept_flows(tab) == ["416.7"]
  tab.click("Put it back")
  expect kept_flows(tab) == ["416.7", "500.0"]
  tab.click("Remove design 1")
  wait(1s)
  tab.click("Remove design 1")
  expect kept_flows(tab).is_empty()
}

test "two tabs share one list" {
  first = open_with_two_kept()
  second = open_tab("/")
  enter(second, "Salt out", "350")
  first.click("Remove design 1")
  second.click("Keep this design")
  expect kept_flows(first) == ["416.7", "625.0"] and kept_flows(second) == kept_flows(first)
}

test "a kept design's hours and pinch are rounded down, as they are in the results" {
  tab = open_uneven()
  tab.click("Keep this design")

  // The size is 50.507 / 69.550 + 147.329 / 101.170 + 56.927 / 122.069.
  expect tab.texts(css("thead tr > :not(:last-child)"))
    == ["Design", "Pinch (K)", "Heat (MW)", "Salt flow (kg/s)", "Tank lasts (h)", "Size, UA (MW/K)"]
  expect tab.texts(css("tbody tr > :not(:last-child)"))
    == ["1. Salt 546.4 → 302.3, water 203.1 → 472.5 °C", "46.4", "254.8", "688.0", "6.3", "2.65"]
}

test "flows sort as numbers, and a sorted row's buttons still act on its own design" {
  tab = open_with_two_kept()
  enter(tab, "Salt out", "450")
  tab.click("Keep this design")
  tab.click("Salt flow (kg/s)")
  expect kept_flows(tab) == ["416.7", "500.0", "1250.0"]
  tab.click(in_row("416.7", "Open design 2"))
  expect tab.value("Salt out") == "250.0"
  tab.click(in_row("500.0", "Remove design 1"))
  expect kept_flows(tab) == ["416.7", "1250.0"]
}
