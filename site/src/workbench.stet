// The design that's being worked on, and every way to change it.
import ./axis { Axis }
import ./design { Design }
import ./examples
import ./least_flow { with_least_flow }

pub var design: Design = examples.tower
pub live graph_axis = Axis.around(@design)
pub live least_flow = with_least_flow(@design)

pub fn change_to(next: Design) { @design = next }

pub fn use_least_flow() {
  if @least_flow is some(best) { change_to(best) }
}
