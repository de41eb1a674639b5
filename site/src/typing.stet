// The text in the fields that the design hasn't taken, and how it's entered or dropped.
// keys.stet says which key does which.
import page
import widgets/toasts
import ./design { Capacity, Design }
import ./entry
import ./heat { shown_flow }
import ./setting { Setting, setting_for }
import ./workbench

// What a field is for. The salt's flow isn't a Setting, since a design doesn't hold it.
pub type Quantity = setting(Setting) | salt_flow

pub fn Quantity.name(self) -> Str {
  if self is :setting(it) { it.name } else { "salt_flow" }
}

pub fn Quantity.label(self) -> Str {
  if self is :setting(it) { it.label } else { "Salt flow" }
}

pub fn Quantity.unit(self) -> Str {
  if self is :setting(it) { it.unit } else { "kg/s" }
}

pub fn Quantity.capacity(self) -> Capacity? {
  Capacity.all.first_where(it => self == :setting(setting_for(it)))
}

pub fn Quantity.text_in(self, design: Design) -> Text? {
  match self {
    :setting(setting) => setting.format(try setting.value_in(design))
    :salt_flow => "{shown_flow(design)}"
  }
}

// Text that's yet to be entered. `is_only_added` is whether it has only ever been longer than what
// the field held before, so that none of that has been typed again.
data Typing { quantity: Quantity, text: Text, is_only_added: Bool }

// An entry that was refused. It stays in its field, to be corrected.
pub data Mistake { typed: Text, reason: Text }

// Only this is ever entered. A browser's own idea of a change misses a number that's typed again,
// and counts one that's put back.
var pending: Typing? = none
pub var mistakes = Map<Quantity, Mistake>()

pub fn typed_in(quantity: Quantity) -> Text? {
  if @pending?.quantity == quantity { @pending?.text } else { none }
}

// Deleting stray keys takes them back, and doesn't enter the number that's left.
pub fn record_typing(quantity: Quantity, text: Str) {
  if @pending?.quantity != quantity { end_entry() }
  before = @mistakes.get(quantity)?.typed else quantity.text_in(workbench.design) else return
  was_only_added = @pending?.is_only_added else true
  if @pending is not none and was_only_added and text == before {
    @pending = none
  } else {
    @pending = Typing { quantity, text, is_only_added: was_only_added and text.size > before.size }
  }
}

pub fn drop_typing(quantity: Quantity) {
  if @pending?.quantity == quantity { @pending = none }
}

pub fn drop_refusal(quantity: Quantity) { _ = @mistakes.swap_remove(quantity) }

// An entry can raise a caution or be refused, which moves the buttons below the toolbar. So one
// that's ended by pressing such a button waits until that's let go, which is just before its click.
pub action leave_field() {
  skip if running

  if @pending is not none and page.exists("main :is(button, .switch):active") {
    await Window.wait_for(["pointerup", "mouseup", "pointercancel", "contextmenu", "blur"])
  }

  end_entry()
}

// Those buttons aren't disabled during that wait. The entry may give one a use, and a disabled one
// doesn't report the end of a tap.
pub live may_disable = not leave_field.running

pub fn end_entry() {
  Typing { quantity, text, .. } = @pending.take() else return

  // Even in a tab that was frozen, a capacity is entered for the boiling point on the screen, and
  // the flow on the screen changes nothing.
  shown = workbench.design
  workbench.change_data(newest => match quantity {
    :setting(setting) => {
      next = entry.enter(newest, setting, text)
      if quantity.capacity() is some(it) { next.tying(it, shown.boiling_point) } else { next }
    }
    :salt_flow if entry.is_shown_flow(shown, text) => newest
    :salt_flow => entry.enter_flow(newest, text)
  }) catch refusal {
    @mistakes[quantity] = Mistake { typed: text, reason: refusal.reason }
    return
  }

  drop_refusal(quantity)
  if quantity == :salt_flow and entry.flow_notice(shown, workbench.design, text) is some(notice) {
    toasts.show(notice)
  }
}

// Once the design has changed, a reason may no longer be true. But the click that changed it may be
// the one that ended the entry, before anyone could read that it was refused.
task forget_mistakes {
  restart on workbench.design

  // A field that another tab has taken away can't be left, so its entry ends here.
  if @pending is some(it) and it.quantity.text_in(workbench.design) is none { end_entry() }
  for quantity, refused in @mistakes {
    toasts.show(
      "Your entry for {quantity.label()}, “{refused.typed}”, was refused and hasn't been used.",
      kind: :warning,
      duration: 10s,
    )
  }

  @mistakes.clear()
}
