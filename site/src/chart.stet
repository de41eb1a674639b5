// The graph of temperature against heat transferred. Its lines are stretched to fill the space that
// it has, and its words are HTML that's placed over them, so they stay legible at any size.
import ./axis { Axis, x_of }
import ./curves { Curves }
import ./design { Design }
import ./handles { Handles }
import ./heat { Exchanger, duty, salt_at, water_at }
import ./pinch { pinch, pinch_corner }
import ./rings { cold_rings, tag_height }
import ./shares { megawatts, percent }
import ./verdict { is_pinch_too_narrow, is_salt_too_cold }
import ./wording

pub view Chart(design: Design, axis: Axis) {
  <section class="chart panel" aria-label="Temperature against heat transferred">
    <p class="hint">
      "Drag any ring. The lower you pull "
      <strong>"Salt out"</strong>
      ", the less salt has to flow."
    </p>
    <Legend design={design}/>
    <div class="plot">
      <Backdrop design={design} axis={axis}/>
      <svg
        viewBox="0 0 100 100"
        preserveAspectRatio="none"
        role="img"
        aria-label="The salt's line and the water's curve are closest {wording.place(pinch_corner(design))}."
      >
        <Curves design={design} axis={axis}/>
      </svg>
      <PinchTag design={design} axis={axis}/>
      <Handles design={design} axis={axis}/>
    </div>
    <HeatAxis design={design}/>
  </section>
}

view Legend(design: Design) {
  <ul class="legend">
    <li class="key-salt">"Salt"</li>
    <li class="key-water">"Water"</li>
    if design.reheat is not none { <li class="key-reheat">"Reheat"</li> }
    <li class="key-band" class.too-narrow={is_pinch_too_narrow(design)}>"Minimum pinch"</li>
    <li class="key-least">"Least flow"</li>
  </ul>
}

view Backdrop(design: Design, axis: Axis) {
  rings = cold_rings(design, axis)

  <div
    class="boiling"
    style.left="{x_of(design, :boiling_starts)}%"
    style.right="{100.0 - x_of(design, :boiling_ends)}%"
  ></div>
  for tick in axis.ticks() {
    <div
      class="tick"
      class.covered={rings.any(it => it.covers_tick(axis.y(F64(tick))))}
      style.top="{axis.y(F64(tick))}%"
    >
      <span>"{tick} °C"</span>
    </div>
  }

  // This leads from the Reheat in ring to its label.
  if design.reheat is some(reheat) {
    <div
      class="leader"
      style.left="{x_of(design, :reheater_inlet)}%"
      style.top="{axis.y(F64(reheat.inlet))}%"
    ></div>
  }
  if F64(design.salt_minimum) > F64(axis.low) {
    <div
      class="too-cold"
      class.broken={is_salt_too_cold(design)}
      style.top="{axis.y(F64(design.salt_minimum))}%"
    >
      "Salt minimum {design.salt_minimum} °C"
    </div>
  }
}

// Both curves rise to the right, so there's room below and to the right, or above and to the left.
view PinchTag(design: Design, axis: Axis) {
  corner = pinch_corner(design)
  (salt, water) = (salt_at(design, corner).to_float(), F64(water_at(design, corner)))
  x = x_of(design, corner)
  is_leftward = x > 60.0
  y = axis.y(if is_leftward { max(salt, water) } else { min(salt, water) })

  <div
    class="pinch-tag"
    class.broken={is_pinch_too_narrow(design)}
    class.leftward={is_leftward}
    class.beside-handle={x < 4.0 or x > 96.0}
    style.left="{x}%"
    style.--across={x}
    style.top="{tag_height(design, axis, y, is_leftward)}%"
  >
    "Pinch {pinch(design)} K"
  </div>
}

// The axis is heat, so each exchanger's length along it is that exchanger's share.
fn length_of(design: Design, exchanger: Exchanger) -> F64 {
  x_of(design, exchanger.outlet) - x_of(design, exchanger.inlet)
}

view HeatAxis(design: Design) {
  <div class="heat-axis">
    <div class="bar">
      for exchanger in Exchanger.all {
        <div class="tone-{exchanger.name}" style.width="{length_of(design, exchanger)}%"></div>
      }
    </div>
    <p><span>"0"</span><span>"Heat transferred"</span><span>"{duty(design).rounded()} MW"</span></p>
  </div>
  <dl class="shares" class.reheated={design.reheat is not none}>
    for exchanger in Exchanger.all {
      <div class="tone-{exchanger.name}" style.flex-basis="{length_of(design, exchanger)}%">
        <dt>{wording.share_title(design, exchanger)}</dt>
        <dd>
          <strong>"{percent(design, exchanger)}%"</strong>" "
          <span>"{megawatts(design, exchanger)} MW"</span>
        </dd>
      </div>
    }
  </dl>
}
