// Where the rings and their labels go. A ring is always at the height of its temperature, so two
// that would cover each other stand side by side. The labels are in the margins, where no curve
// goes, and are spread out there.
import ./axis { Axis }
import ./design { Design }
import ./setting { Setting }

// These are in percent of the graph, at the least height that chart.css lets it have.
const ring_height = 5.6
const label_height = 7.6

pub data Ring {
  key setting: Setting,
  y: F64,
  label_y: F64,

  // How far the ring has stepped in from its end of the graph, in widths of a ring. Reheat in is
  // between the ends, and keeps at least `inset` from the hot one and `cold_inset` from the other.
  inset: F64,
  cold_inset: F64 = 0.0,
}

pub fn cold_rings(design: Design, axis: Axis) -> List<Ring> {
  with_labels_spread(side_by_side([:water_in, :salt_out], design, axis))
}

// The rings whose labels are at the hot end. Reheat in is one, since curves crowd its own place.
pub fn hot_rings(design: Design, axis: Axis) -> List<Ring> {
  var rings = side_by_side([:reheat_out, :steam_out, :salt_in], design, axis)
  if design.reheat is some(reheat) {
    y = axis.y(F64(reheat.inlet))
    (inset, cold_inset) = (clear_of(rings, y), clear_of(cold_rings(design, axis), y))
    rings.insert(0, Ring { setting: :reheat_in, y, label_y: y, inset, cold_inset })
  }

  with_labels_spread(rings)
}

// Of two rings that meet, the later one is further out.
fn side_by_side(settings: [Setting], design: Design, axis: Axis) -> List<Ring> {
  heights = settings.map(it => it.value_in(design).map(tenths => axis.y(F64(tenths) / 10.0)))
  var rings = List<Ring>()
  for i, setting in reverse settings {
    y = heights[i] else continue
    is_alone = heights.count(it => it is some(other) and are_close(y, other)) == 1

    // A pair has the end of the graph between them.
    inset = if is_alone {
      0.0
    } else if rings.any(it => are_close(y, it.y)) {
      clear_of(rings, y)
    } else {
      -0.5
    }

    rings.insert(0, Ring { setting, y, label_y: y, inset })
  }

  rings
}

// The least inset at which a ring at this height is further in than any that it would meet.
fn clear_of(rings: [Ring], y: F64) -> F64 {
  var inset = 0.0
  for ring in rings {
    if are_close(y, ring.y) { inset = max(inset, ring.inset + 1.0) }
  }

  inset
}

fn are_close(y: F64, other: F64) -> Bool { (y - other).abs() < ring_height }

// Of two rings at the same temperature, the later one has the upper label.
fn with_labels_spread(take rings: List<Ring>) -> List<Ring> {
  var order = List.filled_by(rings.size, i => i).reversed()
  order.sort_with((a, b) => rings[a].y < rings[b].y)

  // Crowded labels could make room by moving down or by moving up. They go halfway between.
  var lowered = order.map(i => rings[i].y), raised = order.map(i => rings[i].y)
  for at in 1..order.size {
    lowered[at] = max(lowered[at], lowered[at - 1] + label_height)
  }

  for at in reverse 1..order.size {
    raised[at - 1] = min(raised[at - 1], raised[at] - label_height)
  }

  for at, i in order {
    (above, below) = (F64(at) * label_height, F64(order.size - 1 - at) * label_height)
    rings[i].label_y = ((lowered[at] + raised[at]) / 2.0).clamp(above, 100.0 - below)
  }

  rings
}

// The height for a tag that hangs below `y`, or stands above it, moved past the Reheat in ring if
// that would cover it.
pub fn tag_height(design: Design, axis: Axis, y: F64, is_above: Bool) -> F64 {
  ring = axis.y(F64((design.reheat else return y).inlet))
  reach = 0.4 * ring_height
  ahead = if is_above { y - ring } else { ring - y }
  if ahead < -reach or ahead > label_height + reach { return y }
  if is_above { ring - reach } else { ring + reach }
}

// Whether a label lies over the number of a tick at this height, which is written above its line.
pub fn Ring.covers_tick(self, y: F64) -> Bool { -0.5 * label_height < y - @label_y < label_height }
