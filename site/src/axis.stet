// Where things go on the graph, in percent from its top left corner.
import ./design { Design }
import ./heat { Corner, heat_up_to, hottest_steam, total_heat, water_at }

// The temperatures at the bottom and top of the graph, in °C.
pub data Axis { low: Int, high: Int } where low < high

// Whether the curves are on the graph, the reheat's too, and so are the bands that the salt has to
// stay out of.
spec fn holds(axis: Axis, design: Design) -> Bool {
  10 * axis.low <= design.salt_out.units
    and design.salt_in.units <= 10 * axis.high
    and every corner: Corner {
      10 * axis.low <= water_at(design, corner).units
        and water_at(design, corner).units + design.minimum_pinch.units <= 10 * axis.high
    }
}

// An axis that holds the curves, with room for the labels at their ends.
pub fn Axis.around(design: Design) -> Axis {
  claim holds(result, design) and design.salt_minimum.units <= 10 * result.high

  low = coldest(design)
  high = max(hottest(design), design.salt_minimum.to_int(:ceiling))
  margin = max((high - low) / 8, 10)
  Axis { low: (low - margin).floor_div(25) * 25, high: (high + margin).ceil_div(25) * 25 }
}

// This axis, made just long enough to hold the curves.
pub fn Axis.stretched_for(self, design: Design) -> Axis {
  claim holds(result, design) and result.low <= @low and result.high >= @high

  Axis { low: min(@low, coldest(design)), high: max(@high, hottest(design)) }
}

fn coldest(design: Design) -> Int {
  min(design.salt_out, min(design.water_in, water_at(design, :reheater_inlet))).to_int(:floor)
}

fn hottest(design: Design) -> Int {
  max(design.salt_in, hottest_steam(design) + design.minimum_pinch).to_int(:ceiling)
}

pub fn Axis.span(self) -> F64 { F64(@high - @low) }

pub fn Axis.y(self, celsius: F64) -> F64 { 100.0 * (F64(@high) - celsius) / @span() }

pub fn Axis.ticks(self) -> List<Int> {
  step = tick_step(@high - @low)
  var ticks = List<Int>()
  for count in @low.ceil_div(step)..=@high.floor_div(step) { ticks.push(count * step) }
  ticks
}

table tick_step(span: Int) -> Int {
  0..=100    => 10
  101..=250  => 25
  251..=550  => 50
  551..=1150 => 100
  else       => 200
}

pub fn x_of(design: Design, corner: Corner) -> F64 {
  100.0 * F64(heat_up_to(design, corner)) / F64(total_heat(design))
}

test "every end of the curves is on the graph" (design: Design) {
  axis = Axis.around(design)
  for end in Corner.all.map(it => water_at(design, it)) + [design.salt_in, design.salt_out] {
    expect 0.0 < axis.y(F64(end)) < 100.0
  }

  expect 2 <= axis.ticks().size <= 12
}
