// A night at the plant. The hot tank is full at sunset, and nothing refills it until sunrise.
import ./design { Design }
import ./heat { salt_flow, tank_hours }
import ./verdict { is_accepted }

must not panic

const sunset_hour = 19
pub const length = 12 * 60

// Counted from sunset.
pub type Minute = Int where 0 <= it <= length

// The tonnes that are left in the hot tank. A rejected design is never run.
pub fn salt_left(design: Design, minute: Minute) -> Int {
  claim 0 <= result <= design.hot_tank
  claim is_accepted(design) or result == design.hot_tank

  // Until the tank is empty, a tonne leaves it just when the flow has carried all of that tonne
  // off.
  spec tonne = 1000 * salt_flow(design).bottom
  spec carried_off = 60 * minute * salt_flow(design).top
  spec gone = (design.hot_tank - result) * tonne
  claim if is_accepted(design) {
    gone <= carried_off and (result == 0 or carried_off < gone + tonne)
  }

  if not is_accepted(design) { return design.hot_tank }
  flow = salt_flow(design)
  Int(max(design.hot_tank - i128(flow.top) * 60 * minute / (flow.bottom * 1000), 0))
}

pub fn is_running(design: Design, minute: Minute) -> Bool {
  // The town is lit for exactly the tank's hours.
  spec hours = tank_hours(design)
  claim result == (is_accepted(design) and minute * hours.bottom < 60 * hours.top)

  is_accepted(design) and salt_left(design, minute) > 0
}

pub fn clock(minute: Minute) -> Text {
  "{((sunset_hour + minute / 60) % 24).zero_pad(2)}:{(minute % 60).zero_pad(2)}"
}

// The minute in which the hot tank runs dry. It's none if that's after sunrise.
fn runs_dry(design: Design) -> Minute? {
  spec exact = tank_hours(design)
  claim match result {
    some(minute) => minute * exact.bottom <= 60 * exact.top < (minute + 1) * exact.bottom
    none => length * exact.bottom < 60 * exact.top
  }

  hours = tank_hours(design)
  Minute.of(60 * i128(hours.top) / hours.bottom)
}

// The town is never dark before the time that's promised, and it's dark from the minute after.
pub proof fn promise_is_kept(design: Design, minute: Minute) {
  require is_accepted(design)
  claim match runs_dry(design) {
    some(last) => minute == last or is_running(design, minute) == (minute < last)
    none => is_running(design, minute)
  }
}

pub fn outlook(design: Design) -> Text {
  claim if is_accepted(design) and runs_dry(design) is some(minute) {
    result.ends_with("{clock(minute)}.")
  }

  claim if is_accepted(design) and runs_dry(design) is none {
    result.ends_with(" lasts past sunrise at {clock(length)}.")
  }

  claim is_accepted(design) or result.starts_with("This design is rejected")

  if not is_accepted(design) { return "This design is rejected, so the pumps stay off." }
  start = "From sunset at {clock(0)}, the hot tank"
  match runs_dry(design) {
    some(minute) => "{start} keeps the town lit until {clock(minute)}."
    none => "{start} lasts past sunrise at {clock(length)}."
  }
}
