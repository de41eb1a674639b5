// The reasons to distrust a design's data. They're shown beside the verdict, and never change it.
import ./design { Capacity, Celsius, Design }
import ./heat { Exchanger, duty, heat_in, shown_flow, shown_hours }
import ./least_flow { with_least_flow }
import ./pinch { pinch }
import ./setting { setting_for }
import ./verdict { is_accepted }

must not panic

// Water's critical point is just above this. Beyond that, it doesn't boil at any pressure.
const highest_boiling_point: Celsius = 373.9

pub type Caution = too_hot | doubt(Capacity, belongs_to: Celsius)

pub fn cautions(design: Design) -> List<Caution> {
  claim result.has(:too_hot) == (design.boiling_point > 373.9)
  claim every capacity: Capacity {
    every boiling_point: Celsius {
      result.has(:doubt(capacity, boiling_point))
        == (boiling_point == capacity.belongs_to(design) and boiling_point != design.boiling_point)
    }
  }

  // No design goes without a word, unless its water can boil and its capacities are for that water.
  claim result.is_empty() == (design.boiling_point <= 373.9 and design == design.confirmed())

  var found = List<Caution>()
  if design.boiling_point > highest_boiling_point { found.push(:too_hot) }
  for capacity in [Capacity.water, :steam] {
    if capacity.is_in_doubt(design) { found.push(:doubt(capacity, capacity.belongs_to(design))) }
  }

  found
}

pub fn Caution.sentence(self) -> Text {
  match self {
    :too_hot =>
      "Water doesn't boil that hot. Its highest boiling point is {highest_boiling_point} °C."
    :doubt(capacity, boiling_point) =>
      "{setting_for(capacity).label} belongs to a boiling point of {boiling_point} °C."
  }
}

pub proof fn doubt_changes_no_result(design: Design, exchanger: Exchanger) {
  spec sure = design.confirmed()
  claim is_accepted(design) == is_accepted(sure) and pinch(design) == pinch(sure)
  claim shown_flow(design) == shown_flow(sure) and shown_hours(design) == shown_hours(sure)
  claim duty(design) == duty(sure) and heat_in(design, exchanger) == heat_in(sure, exchanger)
  claim with_least_flow(design)?.salt_out == with_least_flow(sure)?.salt_out
}
