import json
import random
import test_tabs { BrowserTab, css, open_tab }
import ./design { Design, Reheat, Tenths }
import ./examples { reheated_tower, tower }
import ./model { Model, is_nearest, is_rounded_down, is_rounded_up, is_within, salt_out_at }
import ./samples { uneven }
import ./setting { Setting }
import ./steps { enter, figures, open_on }

with test_tabs

// The number that each match begins with.
fn numbers(tab: BrowserTab, selector: Str) -> List<Tenths> {
  tab.texts(css(selector)).map(
    text => Tenths.read(text.replace("%", "").replace("Salt ", "").cut(' ').0)
      else panic("not a number")
  )
}

fn expect_model(tab: BrowserTab, design: Design) {
  exact = Model(design)
  [flow, hours, pinch, duty] = numbers(tab, ".figures .value") else panic("not four figures")
  expect is_rounded_up(flow, exact.flow) and is_nearest(duty, exact.duty)
  expect tab.value("Salt flow") == "{flow}"
  expect is_rounded_down(hours, exact.hours) and is_rounded_down(pinch, exact.pinch)

  salt = numbers(tab, ".readings .salt")
  for i, celsius in exact.salt { expect is_rounded_down(salt[i], celsius) }

  (percents, megawatts) = (numbers(tab, ".shares strong"), numbers(tab, ".shares span"))
  expect percents.sum(it => it.units) == 1000 and megawatts.sum(it => it.units) == duty.units
  for i, heat in exact.megawatts {
    expect is_within(percents[i], 100.0 * heat / exact.duty, 0.1)
      and is_within(megawatts[i], heat, 0.1)
  }

  if design.reheat is not none {
    (heats, flows) = (numbers(tab, ".branch .heat"), numbers(tab, ".branch .salt"))
    expect heats[0] + heats[1] == megawatts[2]
    for i in 0..2 {
      expect is_within(heats[i], exact.branch_megawatts[i], 0.1)
        and is_rounded_up(flows[i], exact.branch_flows[i])
    }
  }

  is_rejected = pinch < design.minimum_pinch or design.salt_out < design.salt_minimum
  expect tab.texts(css(".verdict h2"))
    == [if is_rejected { "Design rejected" } else { "Design accepted" }]
  expect (tab.count(css(".figures.void")) == 1) == is_rejected
}

test "any design is drawn, with shares that total a hundred as they're shown" (design: Design) {
  set_time_limit(120s)
  tab = open_tab("/")
  tab.store(:local, "design", json.encode(design))
  expect tab.value("Salt in") == "{design.salt_in}" and figures(tab).size == 4
  for place in [".shares strong", ".vessel .share"] {
    shown = tab.texts(css(place)).filter_map(text => Tenths.read(text.replace("%", "")))
    expect shown.size == 3 and shown.sum(share => share.units) == 1000
  }
}

// Most generated designs are far-fetched and rejected, so these stay near a likely one.
test "the figures and the verdict agree with the model for likely designs" {
  set_time_limit(120s)
  tab = open_tab("/")
  likely = each(uneven, Design {
    ..uneven,
    reheat: Reheat { inlet: 371.3, outlet: 468.9, part: 83, capacity: 2.317 },
  })

  var rng = random.new(1), accepted = 0
  for _ in 0..40 {
    var design = likely
    for setting in Setting.all {
      value = setting.value_in(likely) else continue
      design = setting.set_in(design, value * (800 + rng.below(400)) / 1000)
    }

    tab.store(:local, "design", json.encode(design))
    expect_model(tab, design)
    if tab.is_visible("Design accepted") { accepted += 1 }
  }

  expect 10 <= accepted <= 30
}

test "the figures agree with the model at the greatest flow and at the least" {
  greatest = Design {
    salt_in: 900,
    salt_out: 899.9,
    salt_capacity: 0.1,
    salt_minimum: 0,
    hot_tank: 500_000,
    water_in: 0,
    boiling_point: 450,
    steam_out: 899.9,
    water_capacity: 30,
    latent_heat: 3000,
    steam_capacity: 30,
    steam_flow: 2000,
    minimum_pinch: 0.1,
  }

  least = Design {
    ..greatest,
    salt_out: 0.1,
    salt_capacity: 30,
    boiling_point: 0,
    steam_out: 0,
    latent_heat: 1,
    steam_flow: 0.1,
  }

  (base, at_sunrise) = each((greatest, "Hot tank, 0 t"), (least, "Hot tank, 500,000 t"))
  reheat = if base == greatest {
    Reheat { inlet: 0, outlet: 899.9, part: 100, capacity: 30 }
  } else {
    Reheat { inlet: 0, outlet: 0.1, part: 1, capacity: 0.1 }
  }

  design = each(base, Design { ..base, reheat })
  tab = open_on(design)
  expect_model(tab, design)
  tab.type("Time of night", "720")
  expect tab.is_visible(at_sunrise)

  flow = if base == greatest { 5_000_000_000.0 } else { 0.2 }
  enter(tab, "Salt flow", flow.to_fixed(1))
  if base == least {
    expect tab.has_text(css(".refusal"), "too much")
    return
  }

  salt_out = Tenths.read(tab.value("Salt out")) else panic("not a number")
  expect salt_out != design.salt_out and is_rounded_down(salt_out, salt_out_at(design, flow))
  expect_model(tab, Design { ..design, salt_out })
}

test "the page fits a phone" {
  tab = open_tab("/")
  tab.resize(360, 800)
  if each(false, true) { tab.click("Reheat") }
  tab.click("Keep this design")
  expect not tab.overflows_horizontally(css("html"))
  for target in ["Use the least flow", "Open design 1", "Earlier designs"] { tab.click(target) }
  expect not tab.overflows_horizontally(css("[role=menu]"))
}

test "random use doesn't break the page" {
  set_time_limit(120s)
  open_on(each(tower, reheated_tower)).run_random_steps(60)
}
