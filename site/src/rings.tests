import json
import test_tabs { BrowserTab, css }
import ./design { Reheat }
import ./examples { reheated_tower, tower }
import ./pointer { hold }
import ./samples { plain, plain_reheat, reheated }
import ./steps { open_on, open_sized }

fn expect_apart(rings: [Ring]) {
  for i, ring in rings {
    expect 0.0 <= ring.label_y <= 100.0
    for other in rings[..i] {
      expect (ring.label_y - other.label_y).abs() > label_height - 1e-9
      expect not are_close(ring.y, other.y) or (ring.inset - other.inset).abs() >= 1.0
      expect ring.y == other.y or (ring.y < other.y) == (ring.label_y < other.label_y)
    }
  }
}

test "any design's rings and labels are apart, and its labels are in order" (design: Design) {
  axis = Axis.around(design)
  expect_apart(cold_rings(design, axis))
  expect_apart(hot_rings(design, axis))
}

test "a ring that has room is on the end of its line, with its label level" {
  design = each(plain, Design { ..reheated, salt_in: 570 })
  axis = Axis.around(design)
  for ring in cold_rings(design, axis) + hot_rings(design, axis) {
    expect ring.inset == 0.0 and ring.label_y == ring.y
  }
}

const level = Design { ..plain, salt_out: 200, steam_out: 550 }
const all_level = Design { ..level, reheat: Reheat { ..plain_reheat, inlet: 550, outlet: 550 } }

// Reheat in is at the cold end of the first, and at the hot end of the second.
const crowded = [
  Design { ..reheated, salt_out: 270, water_in: 270, boiling_point: 270, latent_heat: 1 },
  Design { ..all_level, salt_in: 551, boiling_point: 550 },
]

fn tower_with(setting: Setting, tenths: Int) -> Design { setting.set_in(reheated_tower, tenths) }

fn expect_readable(tab: BrowserTab) {
  (plot, panel) = (tab.bounding_box(css(".plot")), tab.bounding_box(css(".chart")))
  labels = tab.bounding_boxes(css(".reading"))

  // Every curve is inside the plot, so none can run through a label that's outside it.
  for label in labels {
    expect label.x + label.width < plot.x or label.x > plot.x + plot.width
    expect label.x > panel.x and label.x + label.width < panel.x + panel.width
  }

  parts = labels + tab.bounding_boxes(css(".knob"))
  words = tab.bounding_boxes(css(".tick span, .pinch-tag, .legend, .heat-axis span"))
  for i, part in parts {
    expect not parts[..i].any(it => it.overlaps(part)) and not words.any(it => it.overlaps(part))
  }
}

test "nothing lies over a ring or a label, on a phone too" with test_tabs {
  set_time_limit(120s)
  tab = open_on(plain)
  tab.resize(each(1400, 900, 360), 900)
  designs: List<Design> = [
    tower,
    plain,
    level,
    Design { ..plain, salt_out: 195, steam_out: 545 },
    all_level,
    reheated_tower,
    tower_with(:reheat_in, 3000),
    tower_with(:reheat_in, 4600),
    tower_with(:reheat_in, 5200),
    tower_with(:reheat_out, 5500),
    tower_with(:steam_out, 3247),
  ]
  for design in designs + crowded {
    tab.store(:local, "design", json.encode(design))
    expect_readable(tab)
  }
}

test "a finger can move each of several rings at one temperature, by itself or by its label"
    with test_tabs {
  set_time_limit(120s)
  part = each("knob", "reading")
  tab = open_sized(360, 900, has_touch: true)
  for setting in [Setting.salt_in, :salt_out, :water_in, :steam_out, :reheat_in, :reheat_out] {
    tab.store(:local, "design", json.encode(all_level))
    finger = hold(tab, tab.bounding_box(css(".{setting.name} .{part}")), is_finger: true)
    direction = if setting == :reheat_in { -1 } else { 1 }
    finger.rise(48.0 * F64(direction))
    finger.let_go()

    before = setting.value_in(all_level) else panic("it has no such ring")

    // The graph is 432 pixels high, and spans 475 K, so that's 53 K.
    expect tab.stored(:local, "design")
      == json.encode(setting.set_in(all_level, before + 530 * direction))
  }
}
