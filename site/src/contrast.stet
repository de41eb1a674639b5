// What tells the designs in a list apart. Each entry gives its four end temperatures and says
// if it has reheat, so it only needs more when another begins the same way.
import ./design { Capacity, Design }
import ./setting { Setting, setting_for }

must not panic

pub type Detail = number(Setting) | belonging(Capacity)

// All that a design has apart from its ends. The boiling point is first, since it stands for the
// pressure, which the heat data follow.
const all_details: List<Detail> = [
  :number(:boiling_point), :number(:minimum_pinch), :number(:salt_minimum), :number(:steam_flow),
  :number(:hot_tank), :number(:salt_capacity), :number(:water_capacity), :number(:steam_capacity),
  :number(:latent_heat), :belonging(:water), :belonging(:steam), :number(:reheated_part),
  :number(:reheat_in), :number(:reheat_out), :number(:reheat_capacity),
]

fn Detail.value_in(self, design: Design) -> Int? {
  match self {
    :number(setting) => setting.value_in(design)
    :belonging(capacity) => capacity.belongs_to(design).units
  }
}

pub fn Detail.text_for(self, design: Design) -> Text {
  match self {
    :number(setting) => match setting.value_in(design) {
      some(value) => "{setting.label} {setting.with_unit(value)}"
      none => "No reheat"
    }
    :belonging(capacity) =>
      "{setting_for(capacity).label} for boiling at {capacity.belongs_to(design)} °C"
  }
}

fn begins_alike(design: Design, other: Design) -> Bool {
  design.salt_in == other.salt_in
    and design.salt_out == other.salt_out
    and design.water_in == other.water_in
    and design.steam_out == other.steam_out
    and (design.reheat is none) == (other.reheat is none)
}

// One difference is enough for a pair, which keeps the entries short.
fn telling_detail(design: Design, other: Design) -> Detail? {
  if not begins_alike(design, other) { return none }
  all_details.first_where(it => it.value_in(design) != it.value_in(other))
}

pub fn details(design: Design, listed: [Design]) -> List<Detail> {
  claim every other in listed {
    if telling_detail(design, other) is some(detail) { result.has(detail) }
  }

  // Nothing is shown that all of the list has in common.
  claim every detail in result {
    any other in listed { detail.value_in(other) != detail.value_in(design) }
  }

  needed = listed.filter_map(other => telling_detail(design, other))
  all_details.filter(it => needed.has(it))
}

pub proof fn no_two_read_alike(listed: [Design], one: Design, other: Design) {
  require listed.has(one) and listed.has(other) and one != other

  claim not begins_alike(one, other) or any detail in details(one, listed) {
    details(other, listed).has(detail) and detail.text_for(one) != detail.text_for(other)
  }

  if begins_alike(one, other) {
    if telling_detail(one, other) is some(detail) {
      prove details(one, listed).has(detail) and details(other, listed).has(detail)
      detail_reads_differently(detail, one, other)
    }
  }
}

proof fn detail_reads_differently(detail: Detail, one: Design, other: Design) {
  require detail.value_in(one) != detail.value_in(other)
  claim detail.text_for(one) != detail.text_for(other)
}
