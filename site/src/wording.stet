// The words and figures that describe a design, which several parts of the page share.
import ./design { Design, Tenths }
import ./heat {
  Branch, Corner, Exchanger, hottest_steam, is_either_branch_working, shown_flow, shown_hours,
  water_at,
}
import ./least_flow { with_least_flow }
import ./pinch { gap_at, pinch, pinch_corner }
import ./verdict { is_accepted, is_pinch_too_narrow, is_salt_too_cold }

pub table place(corner: Corner) -> Str {
  :cold_end        => "at the cold end"
  :boiling_starts  => "where boiling starts"
  :boiling_ends    => "where boiling ends"
  :hot_end         => "at the hot end"
  :reheater_inlet  => "at the reheater's inlet"
  :reheater_outlet => "at the reheater's outlet"
}

pub fn share_title(design: Design, exchanger: Exchanger) -> Str {
  match exchanger {
    :preheater => "Preheater"
    :boiler => "Boiler"
    :both_branches if design.reheat is none => Branch.superheater.title
    :both_branches => "Superheater and reheater"
  }
}

pub fn ends(design: Design) -> Text {
  "Salt {design.salt_in} → {design.salt_out}, water {design.water_in} → {design.steam_out} °C"
}

pub fn flow(design: Design) -> Text { "{shown_flow(design)} kg/s" }

pub fn hours(design: Design) -> Text { "{shown_hours(design)} h" }

// A sentence for each rule that the design breaks.
pub fn faults(design: Design) -> List<Text> {
  claim result.is_empty() == is_accepted(design)
  claim (result.size == 2) == (is_pinch_too_narrow(design) and is_salt_too_cold(design))

  var found = List<Text>()
  if is_pinch_too_narrow(design) { found.push(pinch_fault(design)) }
  if is_salt_too_cold(design) {
    found.push("The salt falls {design.salt_minimum - design.salt_out} K below its minimum.")
  }

  found
}

fn pinch_fault(design: Design) -> Text {
  corner = pinch_corner(design)
  if gap_at(design, corner).top < 0 { return "The curves cross, so heat can't flow." }
  "The pinch is {design.minimum_pinch - pinch(design)} K too narrow."
}

// How the design stands against the least flow, and what sets that limit.
pub fn advice(design: Design) -> Text {
  // The flow and the hours that it gives are the proved figures of the design with the least flow.
  claim if with_least_flow(design) is some(least) and least != design {
    result.ends_with(" {shown_flow(least)} kg/s, which would last {shown_hours(least)} h.")
  }

  best = with_least_flow(design)
    else return "No flow is enough. The salt must arrive at {coolest_inlet(design)} °C or more."
  limit = if best.salt_out == design.salt_minimum { "salt's minimum" } else { "pinch" }
  if best == design { return "This is the least flow that the {limit} allows." }

  verb = if is_accepted(design) { "allows as little as" } else { "needs at least" }
  "The {limit} {verb} {flow(best)}, which would last {hours(best)}."
}

// The coolest that the salt can arrive if any flow is to be enough. It has to be able to cool by a
// tenth of a degree, and still be clear of the boiling water and of its own minimum. Unless
// both branches are idle, it has cooled a little by the reheater's inlet too.
fn coolest_inlet(design: Design) -> Tenths {
  var floor = max(design.boiling_point + design.minimum_pinch, design.salt_minimum)
  if is_either_branch_working(design) {
    floor = max(floor, water_at(design, :reheater_inlet) + design.minimum_pinch)
  }

  max(hottest_steam(design) + design.minimum_pinch, floor + 0.1)
}

test "some flow is enough from the inlet temperature that's advised" (design: Design) {
  salt_in = coolest_inlet(design)
  if salt_in > 900 { return }
  expect with_least_flow(Design { ..design, salt_in, salt_out: 0 }) is not none
  expect with_least_flow(Design { ..design, salt_in: salt_in - 0.1, salt_out: 0 }) is none
}
