// The mouse or a finger, for the page tests that hold something down.
import test_tabs { BoundingBox, BrowserTab, css }
import ./drag { Grip }

// `x` and `y` are where it was put down on the page.
pub type Pointer { tab: BrowserTab, is_finger: Bool, x: F64, y: F64 }

// Puts it down on the box's middle. Unlike the tab's own click and tap, this works on a disabled
// button.
pub fn hold(tab: BrowserTab, box: BoundingBox, is_finger: Bool = false) -> Pointer {
  page = tab.bounding_box(css(".page"))
  (x, y) = (box.x + box.width / 2.0 - page.x, box.y + box.height / 2.0 - page.y)
  if is_finger {
    tab.finger_down(css(".page"), x, y)
  } else {
    tab.point_at(css(".page"), x, y)
    tab.pointer_down()
  }

  Pointer { tab, is_finger, x, y }
}

pub fn hold_grip(tab: BrowserTab, grip: Grip, is_finger: Bool = false) -> Pointer {
  box = tab.bounding_box(match grip {
    :end(setting) => css(".{setting.name} .knob")
    :salt_line => css("#handles polyline")
  })

  hold(tab, box, is_finger: is_finger)
}

// Moves to this many pixels from where it was put down.
pub fn Pointer.move(self, right: F64, down: F64) {
  if @is_finger {
    @tab.finger_move(css(".page"), @x + right, @y + down)
  } else {
    @tab.point_at(css(".page"), @x + right, @y + down)
  }
}

pub fn Pointer.rise(self, pixels: F64) { @move(0.0, -pixels) }

// `span` is how many degrees the graph's axis covers.
pub fn Pointer.rise_degrees(self, degrees: F64, span: F64) {
  @rise(degrees / span * @tab.bounding_box(css("#handles")).height)
}

pub fn Pointer.let_go(self) {
  if @is_finger { @tab.finger_up() } else { @tab.pointer_up() }
}
