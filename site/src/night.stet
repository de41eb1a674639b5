// A night at the plant. The hot tank is full at sunset, and nothing refills it until sunrise.
import ./design { Design }
import ./heat { salt_flow, tank_hours }
import ./verdict { is_accepted }

const sunset_hour = 19
pub const length = 12 * 60

// Counted from sunset.
pub type Minute = Int where 0 <= it <= length

// The tonnes that are left in the hot tank. A rejected design is never run.
pub fn salt_left(design: Design, minute: Minute) -> Int {
  claim 0 <= result <= design.hot_tank

  if not is_accepted(design) { return design.hot_tank }
  flow = salt_flow(design)
  max(design.hot_tank - flow.top * 60 * minute / (flow.bottom * 1000), 0)
}

pub fn is_running(design: Design, minute: Minute) -> Bool {
  is_accepted(design) and salt_left(design, minute) > 0
}

pub fn clock(minute: Minute) -> Text {
  "{((sunset_hour + minute / 60) % 24).zero_pad(2)}:{(minute % 60).zero_pad(2)}"
}

pub fn outlook(design: Design) -> Text {
  if not is_accepted(design) { return "This design is rejected, so the pumps stay off." }
  hours = tank_hours(design)
  start = "From sunset at {clock(0)}, the hot tank"
  match Minute.of(60 * hours.top / hours.bottom) {
    some(minute) => "{start} keeps the town lit until {clock(minute)}."
    none => "{start} lasts past sunrise at {clock(length)}."
  }
}
