// Where the rings and their labels go. A ring is always at the height of its temperature, so two
// that would cover each other stand side by side. The labels are in the margins, where no curve
// goes, and are spread out there.
import ./axis { Axis }
import ./design { Design }
import ./setting { Setting }

// These are in percent of the graph, at the least height that chart.css lets it have.
const ring_height = 5.6
const label_height = 7.6

pub data Ring {
  key setting: Setting,
  y: F64,
  label_y: F64,

  // How far the ring has stepped in from its end of the graph, in widths of a ring.
  inset: F64,
}

pub fn cold_rings(design: Design, axis: Axis) -> List<Ring> {
  placed([:water_in, :salt_out], design, axis)
}

pub fn hot_rings(design: Design, axis: Axis) -> List<Ring> {
  placed([:steam_out, :salt_in], design, axis)
}

// Of two at the same temperature, the later one is further out and has the upper label.
fn placed(wanted: [Setting], design: Design, axis: Axis) -> List<Ring> {
  settings = wanted.filter(it => it.value_in(design) is not none)
  heights = settings.filter_map(it => axis.y(F64(try it.value_in(design)) / 10.0))
  (labels, steps) = (label_heights(heights), insets(heights))
  List.filled_by(settings.size, i => Ring {
    setting: settings[i],
    y: heights[i],
    label_y: labels[i],
    inset: steps[i],
  })
}

fn are_close(y: F64, other: F64) -> Bool { (y - other).abs() < ring_height }

fn insets(heights: [F64]) -> List<F64> {
  var steps = List.filled(heights.size, 0.0)
  for i, y in reverse heights {
    if heights.count(other => are_close(y, other)) == 1 { continue }

    // A pair has the end of the graph between them.
    steps[i] = -0.5
    for later in i + 1..heights.size {
      if are_close(y, heights[later]) { steps[i] = max(steps[i], steps[later] + 1.0) }
    }
  }

  steps
}

fn label_heights(heights: [F64]) -> List<F64> {
  var order = List.filled_by(heights.size, i => i).reversed()
  order.sort_with((a, b) => heights[a] < heights[b])

  // Crowded labels could make room by moving down or by moving up. They go halfway between.
  var lowered = order.map(i => heights[i]), raised = order.map(i => heights[i])
  for at in 1..order.size {
    lowered[at] = max(lowered[at], lowered[at - 1] + label_height)
  }

  for at in reverse 1..order.size {
    raised[at - 1] = min(raised[at - 1], raised[at] - label_height)
  }

  var labels = List.filled(heights.size, 0.0)
  for at, i in order {
    (above, below) = (F64(at) * label_height, F64(order.size - 1 - at) * label_height)
    labels[i] = ((lowered[at] + raised[at]) / 2.0).clamp(above, 100.0 - below)
  }

  labels
}

// Whether a label lies over the number of a tick at this height, which is written above its line.
pub fn Ring.covers_tick(self, y: F64) -> Bool { -0.5 * label_height < y - @label_y < label_height }
