// Reads what someone has typed in a field. An entry is taken exactly as it's written, or refused.
import ./design { Design, Tenths, Thousandths }
import ./heat { shown_flow }
import ./pumping { BadFlow, can_pump, leaves_at, with_flow }
import ./setting { Setting }

must not panic

// An entry that wasn't taken, and why not.
pub data Refusal { typed: Text, reason: Text }

pub fn enter(design: Design, setting: Setting, typed: Str) -> Design fails Refusal {
  spec number = read_number(typed, setting.places)
  spec limits = setting.limits_in(design)
  claim succeeds
    == (setting.value_in(design) is not none
      and number is some(wanted)
      and limits.0 <= wanted <= limits.1)
  claim if succeeds {
    number == setting.value_in(result)
      and number is some(taken)
      and result == setting.set_in(design, taken)
  }

  // Another tab may have taken the reheat away.
  if setting.value_in(design) is none {
    fail Refusal { typed, reason: "This design has no reheat." }
  }

  value = read_number(typed, setting.places)
    else fail Refusal { typed, reason: asked_for(setting.places, typed) }
  if value < setting.lowest or value > setting.highest {
    fail Refusal { typed, reason: out_of_range(setting) }
  }

  (lowest, highest) = setting.limits_in(design)
  if value < lowest or value > highest {
    fail Refusal { typed, reason: out_of_order(design, setting) }
  }

  setting.set_in(design, value)
}

// A design has no flow of its own, so this moves Salt out.
pub fn enter_flow(design: Design, typed: Str) -> Design fails Refusal {
  spec number = read_number(typed, 1)
  claim succeeds
    == (number is some(flow) and (flow == shown_flow(design).units or can_pump(design, flow)))
  claim if succeeds { result == Design { ..design, salt_out: result.salt_out } }
  claim if succeeds and number is some(flow) {
    if flow == shown_flow(design).units {
      result == design
    } else {
      leaves_at(design, flow, result.salt_out)
    }
  }

  flow = read_number(typed, 1) else fail Refusal { typed, reason: unread_flow(typed) }
  with_flow(design, flow) catch fault { fail Refusal { typed, reason: bad_flow(fault) } }
}

pub fn is_shown_flow(design: Design, typed: Str) -> Bool {
  read_number(typed, 1) == shown_flow(design).units
}

// What to say once a typed flow has been taken. `before` is the design that was on the screen.
pub fn flow_notice(before: Design, after: Design, typed: Str) -> Text? {
  claim (result is not none)
    == (read_number(typed, 1) is some(flow) and flow != shown_flow(after).units)

  entered = Tenths.units(try read_number(typed, 1))
  if entered == shown_flow(after) { return none }

  // The flow on the screen moves nothing, so if that's gone, rounding isn't the reason.
  reason = if entered == shown_flow(before) {
    "another tab changed the design"
  } else {
    "Salt out is rounded down to a tenth"
  }

  "Using {shown_flow(after)} kg/s for your {entered}, since {reason}."
}

table bad_flow(fault: BadFlow) -> Str {
  :too_little => "That's too little salt. It would have to leave below 0 °C."
  :too_much   => "That's too much salt. It would cool by less than 0.1 K."
}

// What can be read once its digits are all zeros is a number, though too large a one to hold.
fn unread_flow(typed: Str) -> Str {
  zeros = typed.bytes.map(it => if it.is_digit() { '0' } else { it }).utf8_lossy()
  if read_number(zeros, 1) is none { return asked_for(1, typed) }
  bad_flow(if typed.has('-') { :too_little } else { :too_much })
}

// A comma is a decimal mark, as it is in Morocco. Extra places are refused even if they're zeros,
// so that "18,000" tonnes is never taken for 18.
fn read_number(typed: Str, places: u8) -> Int? {
  require places <= 3

  text = with_plain_spaces(typed).replace(",", ".")
  (whole, fraction) = text.cut('.')
  if fraction is some(digits) and (digits.size > places or digits.has(' ')) { return none }
  if whole.has(' ') and not is_in_threes(whole) { return none }

  // An exponent could hide more places, as in "1e-2".
  if text.lower_ascii().has('e') { return none }
  number = try Thousandths.read(text.replace(" ", ""))
  number.units / Int(10).pow(3 - Int(places))
}

// A number that's pasted from French text has a no-break or a thin space between its groups.
fn with_plain_spaces(typed: Str) -> Text {
  typed.replace("\u{a0}", " ").replace("\u{202f}", " ").replace("\u{2009}", " ").trim()
}

// Whether the spaces are all between groups of three digits, as in "18 000" and not in "90 00".
fn is_in_threes(whole: Str) -> Bool {
  (first, some(rest)) = whole.cut(' ') else return false
  1 <= first.bytes.count(it => it.is_digit()) <= 3
    and rest.split(' ').list().all(group => group.size == 3)
}

fn asked_for(places: u8, typed: Str) -> Str {
  match places {
    0 if with_plain_spaces(typed).has(' ') and not typed.has(',') =>
      "Enter a whole number, with spaces only between groups of three digits."
    0 => "Enter a whole number, with no commas."
    1 => "Enter a number, to at most one decimal place."
    else => "Enter a number, to at most three decimal places."
  }
}

fn out_of_range(setting: Setting) -> Text {
  "Enter {setting.format(setting.lowest)} to {setting.with_unit(setting.highest)}."
}

fn out_of_order(design: Design, setting: Setting) -> Text {
  match setting {
    :salt_in => "The salt must arrive hotter than it leaves ({design.salt_out} °C)."
    :salt_out => "The salt must leave colder than it arrives ({design.salt_in} °C)."
    :water_in => "Water can't be above its boiling point ({design.boiling_point} °C)."
    :steam_out => "Steam can't be below its boiling point ({design.boiling_point} °C)."
    :reheat_in =>
      "Reheat in can't be above Reheat out ({setting.with_unit(setting.limits_in(design).1)})."
    :reheat_out =>
      "Reheat out can't be below Reheat in ({setting.with_unit(setting.limits_in(design).0)})."
    else => out_of_range(setting)  // Nothing but its range limits any other setting.
  }
}
