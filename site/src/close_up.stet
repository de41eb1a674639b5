// The pinch, magnified. On the main graph, a gap of a few kelvins is only a few pixels.
import ./axis { Axis, x_of }
import ./curves { Curves }
import ./design { Design }
import ./heat { salt_at, water_at }
import ./pinch { pinch_corner }

// The percent of the heat that shows on each side of the pinch.
const reach = 6.0

pub view CloseUp(design: Design) {
  corner = pinch_corner(design)
  water = water_at(design, corner)
  is_reheat = corner is :reheater_inlet | :reheater_outlet

  // This is rounded as the pinch is, so the two temperatures differ by just the pinch that's shown.
  salt = salt_at(design, corner).rounded_down()
  axis = axis_around(min(F64(salt), F64(water)), max(F64(salt), F64(water + design.minimum_pinch)))

  <figure class="close-up">
    <svg
      viewBox="{x_of(design, corner) - reach} 0 {2.0 * reach} 100"
      preserveAspectRatio="none"
      aria-hidden="true"
    >
      <Curves design={design} axis={axis}/>
    </svg>
    <span class="tone-salt" class.upper={salt >= water} style.top="{axis.y(F64(salt))}%">
      "Salt {salt} °C"
    </span>
    <span
      class={if is_reheat { "tone-reheater" } else { "tone-water" }}
      class.upper={salt < water}
      style.top="{axis.y(F64(water))}%"
    >
      if is_reheat { "Reheat {water} °C" } else { "Water {water} °C" }
    </span>
    <figcaption>"The pinch, close up"</figcaption>
  </figure>
}

fn axis_around(low: F64, high: F64) -> Axis {
  margin = 0.6 * (high - low) + 1.0
  Axis {
    low: (low - margin).floor().to_int_clamped(-2000, 2000),
    high: (high + margin).ceil().to_int_clamped(-2000, 2000),
  }
}
