// The parts of the graph that can be dragged, which lie over the rest of it.
import page
import ./axis { Axis, x_of }
import ./curves { salt_points }
import ./design { Design }
import ./drag { Grip }
import ./rings { Ring, cold_rings, hot_rings }
import ./setting { Setting }
import ./typing
import ./workbench

// A piece that has both on.pointerdown and on.pointermove keeps the pointer until it's let go, even
// outside the graph. That's why the line and each ring have an empty on.pointermove. Their moves
// bubble up to #handles, which measures them against the whole graph.
pub view Handles(design: Design, axis: Axis) {
  <div
    id="handles"
    style.--reheater-inlet={x_of(design, :reheater_inlet)}
    on.pointermove={workbench.move_pointer(event.id, event.y, event.height)}
    on.pointerup={workbench.let_go(event.id)}
    on.pointercancel={workbench.cancel_drag()}
  >
    <svg viewBox="0 0 100 100" preserveAspectRatio="none" aria-hidden="true">
      <polyline
        points={salt_points(design, axis)}
        on.pointerdown={grab(:salt_line, event)}
        on.pointermove={}
      />
    </svg>
    for ring in cold_rings(design, axis) + hot_rings(design, axis) {
      <Handle ring={ring} design={design}/>
    }
  </div>
}

// The label is part of the handle, which gives a finger more to pick up. The empty
// on.pointermove keeps the pointer, as above.
view Handle(ring: Ring, design: Design) {
  setting = ring.setting
  tenths = setting.value_in(design) else return
  (lowest, highest) = setting.limits_in(design)

  <div
    class="handle {setting.name}"
    style.top="{ring.y}%"
    style.--inset={ring.inset}
    style.--cold-inset={ring.cold_inset}
    style.--label-drop={ring.label_y - ring.y}
    role="slider"
    tabindex="0"
    aria-label="{setting.label} handle"
    aria-orientation="vertical"
    aria-valuemin={F64(lowest) / 10.0}
    aria-valuemax={F64(highest) / 10.0}
    aria-valuenow={F64(tenths) / 10.0}
    aria-valuetext={setting.with_unit(tenths)}
    on.pointerdown={grab(:end(setting), event)}
    on.pointermove={}
    on.keydown={press(setting, event)}
  >
    <span class="knob"></span>
    <span class="reading"><small>{setting.label}</small>{setting.with_unit(tenths)}</span>
  </div>
}

fn grab(grip: Grip, event: PointerEvent) {
  if event.button != 0 { return }
  graph = page.rect("#handles") else return

  // The drag starts from the design, so that has to have whatever is being typed. A field isn't
  // left until after this, and for a finger, not at all.
  typing.end_entry()
  workbench.grab(grip, event.id, event.client_y - graph.y)
}

fn press(setting: Setting, event: KeyEvent) {
  if event.ctrl or event.alt or event.meta { return }
  degrees = step_for(event.key) else return
  event.prevent_default()
  workbench.nudge(setting, if event.shift { degrees } else { 10 * degrees })
}

table step_for(key: Str) -> Int? {
  "ArrowUp" or "ArrowRight"  => 1
  "ArrowDown" or "ArrowLeft" => -1
  "PageUp"                   => 10
  "PageDown"                 => -10
  else                       => none
}

// A button that's let go in another window is never reported.
task cancel_drag_on_leaving {
  loop {
    await Window.wait_for(["blur"])
    workbench.cancel_drag()
  }
}
