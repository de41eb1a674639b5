// Pressing a button leaves the field that had the focus, which ends its entry. That can raise a
// caution or be refused, and either would move the button from under the pointer. So the entry
// waits until the press is let go, which is just before its click.
import page
import ./typing

// The id of the part of the page that an entry can move, which is all that's below the toolbar.
pub const movable_area: Literal = "movable"

// This goes by tags, so that it finds the buttons that the table of kept designs draws too.
fn is_press_under_way() -> Bool {
  page.exists("#{movable_area} :is(button, label:has([type=checkbox])):active")
}

pub action leave_field() {
  skip if running

  if typing.is_pending and is_press_under_way() {
    await Window.wait_for(["pointerup", "mouseup", "pointercancel", "contextmenu", "blur"])
  }

  typing.end_entry()
}

// Use this for any button in that area that can be disabled. It's enabled during the wait, since
// the entry may give it a use, and a disabled button doesn't report the end of a tap.
pub view Button(is_disabled: Bool, children: view(), ...button) {
  <button disabled={is_disabled and not leave_field.running} ...>children()</button>
}
