// The design that's being worked on, and every way to change it.
import storage
import extra/undo { History }
import widgets/toasts
import ./axis { Axis }
import ./design { Design }
import ./drag { Drag, Grip }
import ./earlier { Earlier }
import ./examples
import ./least_flow { with_least_flow }
import ./setting { Setting }

live saved = storage.slot("design", examples.tower, on.outside_change: follow_other_tab())
live replaced = storage.slot("earlier", Earlier())
var history = History<Design>.new()

// A drag is only a preview until it's let go, so there's nothing to restore if it's canceled.
var held: Drag? = none

pub live design = @held?.design() else @saved.value
pub live is_dragging = @held is not none
pub live graph_axis = @held?.axis() else Axis.around(@design)
pub live least_flow = with_least_flow(@design)
pub live earlier_designs = @replaced.value.designs
pub live can_undo = @history.can_undo()
pub live can_redo = @history.can_redo()

// A tab that was frozen may not have heard of another's work, so this looks again. In a drag it's
// the preview, unless such work turns up, since that cancels the drag.
fn newest_design() -> Design {
  @saved.read_again()
  @design
}

// This ends any drag. It's a step of Undo, unless the design is the one that's already saved.
fn save(next: Design) {
  @held = none
  if next == @saved.value { return }
  @history.record(@saved.value)
  @saved.set(next)
}

// A change is worked out from the newest design, and not from the one that this tab shows.
fn change<E>(make: fn(Design) -> Design fails E) fails E { save(make(newest_design())) }

// A new boiling point can take Water in or Steam out along, and this gives a notice if it does.
pub fn change_and_tell_of_moved_ends<E>(make: fn(Design) -> Design fails E) fails E {
  change(current => {
    next = make(current)
    for end in [Setting.water_in, :steam_out] {
      if next.boiling_point != current.boiling_point
          and end.value_in(next) != end.value_in(current) {
        toasts.show("{end.label} moved with the boiling point, to {next.boiling_point} °C.")
      }
    }

    next
  })
}

pub fn open(other: Design) {
  change(current => {
    if current != other { @replaced.change(it => it.add(current)) }
    other
  })
}

pub action clear_earlier() {
  overlap if running

  cleared = @replaced.change(it => it.clear())
  if await toasts.show_with_button("Earlier designs cleared.", "Put them back") {
    @replaced.change(it => it.put_back(cleared))
  }
}

// In the middle of a drag, this takes back just the drag.
pub fn step_back() {
  if @held is not none { return cancel_drag() }
  @saved.read_again()
  var restored = copy @saved.value
  if @history.undo(edit restored) { @saved.set(restored) }
}

pub fn step_forward() {
  cancel_drag()
  @saved.read_again()
  var restored = copy @saved.value
  if @history.redo(edit restored) { @saved.set(restored) }
}

// An Undo, or the end of a drag, would write over what the other tab has done.
fn follow_other_tab() {
  cancel_drag()
  @history.clear()
}

pub fn use_least_flow() { change(it => with_least_flow(it) else it) }

pub fn set_reheat(is_wanted: Bool) {
  change(it => if is_wanted { it.with_reheat() } else { Design { ..it, reheat: none } })
}

// A tab that was frozen mustn't vouch for numbers that it never showed.
pub fn confirm_capacities() {
  shown = @design
  vouched_for = [Setting.boiling_point, :water_capacity, :steam_capacity]
  change(newest => {
    was_shown = vouched_for.all(it => it.value_in(newest) == it.value_in(shown))
    if was_shown { newest.confirmed() } else { newest }
  })
}

pub fn nudge(setting: Setting, step: Int) {
  change(it => if setting.value_in(it) is some(value) {
    setting.set_in(it, value + step)
  } else {
    it
  })
}

// The first pointer keeps its drag, and any other is ignored.
pub fn grab(grip: Grip, pointer: Int, y: F64) {
  if @held is none { @held = Drag { grip, pointer, start: @design, start_y: y } }
}

pub fn move_pointer(pointer: Int, y: F64, height: F64) {
  if edit @held is some(held) and held.pointer == pointer { held.move_to(y, height) }
}

pub fn let_go(pointer: Int) {
  if @held?.pointer == pointer { save(newest_design()) }
}

pub fn cancel_drag() { @held = none }
