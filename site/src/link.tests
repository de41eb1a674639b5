import json
import test_tabs { open_tab }
import ./examples { Example }
import ./samples { plain, plain_reheat, reheated, uneven }
import ./steam_table { Pressure }
import ./steps { cautions_shown, copy_query, enter, figures, open_on }

with test_tabs

fn copied_query(design: Design = plain) -> Text { copy_query(open_on(design)) }

test "a link opens the same design in another browser, and only once" {
  friend = open_tab("/?{copied_query()}", browser: "friend")
  expect figures(friend) == ["500.0 kg/s", "5.0 h", "50.0 K", "200.0 MW"]
  enter(friend, "Steam flow", "50")
  friend.reload()
  expect friend.value("Steam flow") == "50.0"
}

test "Undo brings back the design that a link replaced" {
  query = copied_query()
  friend = open_tab("/", browser: "friend")
  enter(friend, "Salt in", "580")
  friend.visit("/?{query}")
  expect friend.value("Salt in") == "550.0"
  friend.click("Undo")
  expect friend.value("Salt in") == "580.0"
}

test "a link that's cut short or out of order is refused" {
  query = copied_query()
  damaged = if each(true, false) { query.replace("550.0", "100.0") } else { "salt_in=550.0&salt_o" }
  friend = open_tab("/?{damaged}", browser: "friend")
  expect friend.is_visible("That link doesn't hold a whole design, so nothing has changed.")
  expect friend.value("Salt in") == "565.0"
}

test "a link carries every digit of every number" {
  friend = open_tab("/?{copied_query(uneven)}", browser: "friend")
  expect friend.stored(:local, "design") == json.encode(uneven)
}

test "a link that's cut inside its last number isn't taken for a lower minimum pinch" {
  query = copied_query(Design { ..plain, minimum_pinch: 50.5 })
  friend = open_tab("/?{query.first_bytes(query.size - each(1..=4))}", browser: "friend")
  expect friend.value("Minimum pinch") == "15.0"
  expect friend.is_visible("That link doesn't hold a whole design, so nothing has changed.")
}

const doubted = Design { ..uneven, water_capacity_for: 275.6, steam_capacity_for: 0 }

test "a link carries the boiling point that each capacity belongs to" {
  design = each(doubted, Design { ..doubted, water_capacity_for: none })
  friend = open_tab("/?{copied_query(design)}", browser: "friend")
  expect friend.stored(:local, "design") == json.encode(design)
}

fn read_back(query: Str) -> Design? {
  design_in(
    Map.of(query.split('&').list(), it => (Text(it.cut('=').0), Text(it.cut('=').1 else "")))
  )
}

test "any design's link reads back whole, and is refused wherever it's cut" (design: Design) {
  query = query_for(design)
  expect read_back(query) == design
  for size in 0..query.size { expect read_back(query.first_bytes(size)) is none }
}

test "a doubt that can't be read isn't taken for no doubt" {
  query = copied_query(doubted).replace("275.6", each("", "hot", "900.1", "304.24"))
  friend = open_tab("/?{query}", browser: "friend")
  expect friend.is_visible("That link doesn't hold a whole design, so nothing has changed.")
}

test "a link carries reheat, with or without doubt" {
  design = Design { ..each(uneven, doubted), reheat: plain_reheat }
  friend = open_tab("/?{copied_query(design)}", browser: "friend")
  expect friend.stored(:local, "design") == json.encode(design)
}

test "a link that has only some of the reheat's numbers is refused" {
  pairs = query_for(reheated).split('&').list().map(it => Text(it))
  (own, rest) =
    (pairs.filter(it => it.starts_with("reheat")), pairs.filter(it => not it.starts_with("reheat")))
  kept = each(0..16)
  chosen = [0, 1, 2, 3].filter(i => (kept >> i) & 1 == 1).map(i => own[i])
  expect read_back((chosen + rest).join("&")) == match kept {
    0 => some(plain)
    15 => some(reheated)
    else => none
  }
}

test "a link with reheat and doubt is refused wherever it's cut" {
  design = Pressure.bar_160.set_in(Example.with_reheat.design)
  query = query_for(design)
  expect read_back(query) == design
  for size in 0..query.size { expect read_back(query.first_bytes(size)) is none }
}

test "a link with reheat and doubt is written as those that people already have" {
  design = Pressure.bar_160.set_in(Example.with_reheat.design)
  query = "salt_in=565.0&salt_out=320.0&salt_capacity=1.520&salt_minimum=270.0&hot_tank=18000"
    + "&water_in=245.0&boiling_point=347.4&steam_out=520.0&water_capacity=5.390"
    + "&latent_heat=931.1&steam_capacity=3.680&steam_flow=120.0"
    + "&reheat_in=330.0&reheat_out=520.0&reheated_part=90&reheat_capacity=2.250"
    + "&water_capacity_for=324.7&steam_capacity_for=324.7&minimum_pinch=15.0"
  expect query_for(design) == query and read_back(query) == design
}

test "a reheat that can't be read isn't taken for no reheat" {
  (good, bad) = each(
    ("reheat_in=270.0", "reheat_in=520.1"),
    ("reheat_out=520.0", "reheat_out=900.1"),
    ("reheated_part=80", "reheated_part=0"),
    ("reheated_part=80", "reheated_part=80.5"),
    ("reheat_capacity=2.500", "reheat_capacity=2.5001"),
    (
      "=270.0&reheat_out=520.0&reheated_part=80&reheat_capacity=2.500",
      "=&reheat_out=&reheated_part=&reheat_capacity=",
    ),
  )
  expect read_back(query_for(reheated).replace(good, bad)) is none
}

test "a link from before there was doubt opens with none" {
  tab = open_tab("/")
  tab.type("Pressure", "160 bar")
  tab.visit(
    "/?salt_in=565.0&salt_out=320.0&salt_capacity=1.520&salt_minimum=270.0&hot_tank=18000"
      + "&water_in=245.0&boiling_point=347.4&steam_out=520.0&water_capacity=5.390"
      + "&latent_heat=931.1&steam_capacity=3.680&steam_flow=120.0&minimum_pinch=15.0"
  )
  expect figures(tab)[0] == "682.6 kg/s" and cautions_shown(tab).is_empty()
}
