// The design that's being worked on, and every way to change it.
import ./axis { Axis }
import ./design { Design }
import ./drag { Drag, Grip }
import ./examples
import ./least_flow { with_least_flow }
import ./setting { Setting }

// A drag is only a preview until it's let go, so there's nothing to restore if it's canceled.
var settled: Design = examples.tower
var held: Drag? = none

pub live design = @held?.design() else @settled
pub live graph_axis = @held?.axis() else Axis.around(@design)
pub live least_flow = with_least_flow(@design)

pub fn change_to(next: Design) {
  @held = none
  @settled = next
}

pub fn use_least_flow() {
  if @least_flow is some(best) { change_to(best) }
}

pub fn nudge(setting: Setting, step: Int) {
  change_to(setting.set_in(@design, setting.value_in(@design) + step))
}

// The first pointer keeps its drag, and any other is ignored.
pub fn grab(grip: Grip, pointer: Int, y: F64) {
  if @held is none { @held = Drag { grip, pointer, start: @design, start_y: y } }
}

pub fn move_pointer(pointer: Int, y: F64, height: F64) {
  if edit @held is some(held) and held.pointer == pointer { held.move_to(y, height) }
}

pub fn let_go(pointer: Int) {
  if @held?.pointer == pointer { change_to(@design) }
}

pub fn cancel_drag() { @held = none }
