// The text in the fields that the design hasn't taken, and how it's entered or dropped.
// keys.stet says which key does which, and presses.stet when leaving a field ends its entry.
import widgets/toasts
import ./entry { Refusal }
import ./quantity { Quantity }
import ./workbench

// Text that's yet to be entered. `is_only_added` is whether it has only ever been longer than what
// the field held before, so that none of that has been typed again.
data Typing { quantity: Quantity, text: Text, is_only_added: Bool }

// Only this is ever entered. A browser's own idea of a change misses a number that's typed again,
// and counts one that's put back.
var pending: Typing? = none
pub live is_pending = @pending is not none

// A refused entry stays in its field, to be corrected.
pub var refusals = Map<Quantity, Refusal>()

pub fn typed_in(quantity: Quantity) -> Text? {
  if @pending?.quantity == quantity { @pending?.text } else { none }
}

// Deleting stray keys takes them back, and doesn't enter the number that's left.
pub fn record_typing(quantity: Quantity, text: Str) {
  if @pending?.quantity != quantity { end_entry() }
  before = @refusals.get(quantity)?.typed else quantity.text_in(workbench.design) else return
  was_only_added = @pending?.is_only_added else true
  if @pending is not none and was_only_added and text == before {
    @pending = none
  } else {
    @pending = Typing { quantity, text, is_only_added: was_only_added and text.size > before.size }
  }
}

pub fn drop_typing(quantity: Quantity) {
  if @pending?.quantity == quantity { @pending = none }
}

pub fn drop_refusal(quantity: Quantity) { _ = @refusals.swap_remove(quantity) }

// Enters the typing, if there's any. It's then either in the design or refused.
pub fn end_entry() {
  Typing { quantity, text, .. } = @pending.take() else return
  shown = workbench.design
  workbench.change_and_tell_of_moved_ends(
    newest => quantity.enter(text, newest, shown)
  ) catch refusal {
    @refusals[quantity] = refusal
    return
  }

  drop_refusal(quantity)
  if quantity.notice(text, shown, workbench.design) is some(notice) { toasts.show(notice) }
}

// The entry is ended first, so that its refusal gets a notice with the others.
task follow_design {
  restart on workbench.design

  end_entry_if_field_is_gone()
  turn_refusals_into_notices()
}

// A field that another tab has taken away can't be left, so nothing else would end its entry.
fn end_entry_if_field_is_gone() {
  if @pending is some(it) and it.quantity.text_in(workbench.design) is none { end_entry() }
}

// Once the design has changed, a reason may no longer be true. But the click that changed it may be
// the one that ended the entry, before anyone could read that it was refused.
fn turn_refusals_into_notices() {
  for quantity, refusal in @refusals {
    toasts.show(
      "Your entry for {quantity.label()}, “{refusal.typed}”, was refused and hasn't been used.",
      kind: :warning,
      duration: 10s,
    )
  }

  @refusals.clear()
}
