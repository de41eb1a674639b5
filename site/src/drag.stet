// What a drag on the graph does to a design.
import ./axis { Axis }
import ./design { Design, Reheat, Tenths }
import ./heat { salt_flow }
import ./least_flow { with_least_flow }
import ./setting { Setting }

// The salt's outlet snaps to the least flow from within this part of the graph's height.
const snap_reach = 0.01

pub type Grip = end(Setting) | salt_line

// Each move is worked out from the design and the axis that the drag began with. So errors don't
// build up, and the scale doesn't shift under the pointer.
pub data Drag { grip: Grip, pointer: Int, start: Design, start_y: F64, rise: F64 = 0.0 }

// `y` and `height` are in pixels, from the top of the graph.
pub fn Drag.move_to(edit self, y: F64, height: F64) {
  if height > 0.0 { @rise = (@start_y - y) / height }
}

pub fn Drag.design(self) -> Design {
  // A ring changes only its own temperature, and the salt's line moves its two ends together.
  claim match @grip {
    :end(:salt_in) => result == Design { ..@start, salt_in: result.salt_in }
    :end(:salt_out) => result == Design { ..@start, salt_out: result.salt_out }
    :end(:water_in) => result == Design { ..@start, water_in: result.water_in }
    :end(:steam_out) => result == Design { ..@start, steam_out: result.steam_out }
    :end(:reheat_in) | :end(:reheat_out) => result == Design { ..@start, reheat: result.reheat }
      and match (@start.reheat, result.reheat) {
        (some(before), some(after)) => after
          == if @grip == :end(:reheat_in) {
            Reheat { ..before, inlet: after.inlet }
          } else {
            Reheat { ..before, outlet: after.outlet }
          }
        else => result == @start
      }
    :end(_) => true  // No other setting has a ring.
    :salt_line => result == Design { ..@start, salt_in: result.salt_in, salt_out: result.salt_out }
      and salt_flow(result) == salt_flow(@start)
  }

  span = Axis.around(@start).span()
  degrees = (@rise * span).round().to_int_clamped(-1000, 1000)
  if degrees == 0 { return @start }

  match @grip {
    :salt_line => shift_salt(@start, Tenths(degrees))
    :end(:salt_out) => snapped(move_end(@start, :salt_out, degrees), snap_reach * span)
    :end(setting) => move_end(@start, setting, degrees)
  }
}

pub fn Drag.axis(self) -> Axis { Axis.around(@start).stretched_for(@design()) }

// A pointer isn't fine enough for tenths, so the end lands on a whole degree.
fn move_end(design: Design, setting: Setting, degrees: Int) -> Design {
  // It's within half a degree of where it was pulled to, unless a limit stops it on the way.
  claim if setting.value_in(design) is some(from) {
    setting.value_in(result) is some(landed)
      and (landed <= from + 10 * degrees + 5 or landed == setting.limits_in(design).0)
      and (landed >= from + 10 * degrees - 5 or landed == setting.limits_in(design).1)
  }

  tenths = setting.value_in(design) else return design
  nearest_degree = (tenths + 5) / 10
  setting.set_in(design, 10 * (nearest_degree + degrees))
}

fn snapped(design: Design, reach: F64) -> Design {
  best = with_least_flow(design) else return design
  if F64((best.salt_out - design.salt_out).abs()) <= reach { best } else { design }
}

fn shift_salt(design: Design, wanted: Tenths) -> Design {
  // The line keeps its slope, and so the salt keeps its flow.
  claim result.salt_in - result.salt_out == design.salt_in - design.salt_out

  // It moves as far as it's pulled, unless an end meets the edge of its range on the way.
  spec moved = result.salt_out.units - design.salt_out.units
  claim moved <= wanted.units or result.salt_out == 0
  claim moved >= wanted.units or result.salt_in == 900

  shift = wanted.clamp(-design.salt_out, Tenths.units(Setting.salt_in.highest) - design.salt_in)
  Design { ..design, salt_in: design.salt_in + shift, salt_out: design.salt_out + shift }
}
