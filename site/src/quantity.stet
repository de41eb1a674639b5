// The numbers that have a field, and what an entry in each does to a design.
import ./design { Capacity, Design }
import ./entry
import ./heat { shown_flow }
import ./setting { Setting, setting_for }

// What a field is for. The salt's flow isn't a Setting, since a design doesn't hold it.
pub type Quantity = setting(Setting) | salt_flow

pub fn Quantity.name(self) -> Str {
  if self is :setting(it) { it.name } else { "salt_flow" }
}

pub fn Quantity.label(self) -> Str {
  if self is :setting(it) { it.label } else { "Salt flow" }
}

pub fn Quantity.unit(self) -> Str {
  if self is :setting(it) { it.unit } else { "kg/s" }
}

pub fn Quantity.capacity(self) -> Capacity? {
  Capacity.all.first_where(it => self == :setting(setting_for(it)))
}

pub fn Quantity.text_in(self, design: Design) -> Text? {
  match self {
    :setting(setting) => setting.format(try setting.value_in(design))
    :salt_flow => "{shown_flow(design)}"
  }
}

// A tab that was frozen may show an older design than the newest. Even then, a capacity is entered
// for the boiling point on the screen, and the flow on the screen changes nothing.
pub fn Quantity.enter(self, text: Str, newest: Design, shown: Design) -> Design {
  match self {
    :setting(setting) => {
      next = entry.enter(newest, setting, text)
      if @capacity() is some(it) { next.tying(it, shown.boiling_point) } else { next }
    }
    :salt_flow if entry.is_shown_flow(shown, text) => newest
    :salt_flow => entry.enter_flow(newest, text)
  }
}

// What to say once an entry has been taken. Only a flow can come out other than it was typed.
pub fn Quantity.notice(self, text: Str, before: Design, after: Design) -> Text? {
  if self == :salt_flow { entry.flow_notice(before, after, text) } else { none }
}
