// The fields are used at random, beside a plain model of what counts as an entry. Nothing else may
// change the design or settle a caution, and no entry may go unused without a word.
import json
import random
import test_tabs { BrowserTab, css, wait }
import ./design { Design, Tenths }
import ./entry
import ./examples { reheated_tower }
import ./heat { shown_flow }
import ./setting { Setting }
import ./steam_table { Pressure }
import ./steps { open_on }

with test_tabs

// A field with no setting is Salt flow.
data Field { setting: Setting?, refused: Text? = none }

fn Field.label(self) -> Str { @setting?.label else "Salt flow" }

// The number in use, moved by this much in its last place.
fn Field.number(self, design: Design, change: Int = 0) -> Text {
  setting = @setting else return "{shown_flow(design) + Tenths.units(change)}"
  setting.format((setting.value_in(design) else panic("there's always reheat")) + change)
}

data Model {
  design: Design,
  past: List<Design> = [],
  future: List<Design> = [],
  fields: List<Field>,
  current: Int = 0,
  typing: Text? = none,

  // How many keys have been added to the end of the field, if that's all the typing there is.
  strays: Int = 0,
  notices_due: Int = 0,
}

fn Model.text(self, field: Int) -> Text {
  if field == @current and @typing is some(typed) { return typed }
  @fields[field].refused else @fields[field].number(@design)
}

fn Model.show(edit self, next: Design) {
  @design = next
  for edit field in @fields {
    if field.refused.take() is not none { @notices_due += 1 }
  }
}

fn Model.change(edit self, next: Design) {
  if next == @design { return }
  @past.push(@design)
  @future.clear()
  @show(next)
}

fn Model.forget_typing(edit self) { (@typing, @strays) = (none, 0) }

fn Model.end_entry(edit self) {
  typed = copy @typing else return
  @forget_typing()
  next = match @fields[@current].setting {
    some(setting) => entry.enter(@design, setting, typed)
    none => entry.enter_flow(@design, typed)
  } catch _ {
    @fields[@current].refused = typed
    return
  }

  @fields[@current].refused = none
  @change(next)
}

type Step =
  | type_new
  | type_same
  | type_wrong
  | stray
  | backspace
  | enter
  | leave
  | escape
  | undo
  | redo
  | pressure

fn Model.take_step(edit self, tab: BrowserTab, step: Step) {
  field = copy @fields[@current]
  text = @text(@current)
  tab.focus(field.label())
  match step {
    :type_new | :type_same | :type_wrong => {
      number = field.number(@design, change: if step == :type_new { 1 } else { 0 })
      typed = if step == :type_wrong { "{number}x" } else { number }
      tab.type(field.label(), typed)
      (@typing, @strays) = (typed, 0)
    }
    :stray => {
      for key in ["end", "7"] { tab.press(key) }
      if @typing is none or @strays > 0 { @strays += 1 }
      @typing = "{text}7"
    }
    :backspace if text.is_empty() => {}
    :backspace => {
      for key in ["end", "backspace"] { tab.press(key) }
      @typing = if @strays == 1 { none } else { Text(text.first_bytes(text.size - 1)) }
      @strays = max(@strays - 1, 0)
    }
    :enter => {
      tab.press("enter")
      @end_entry()
    }
    :leave => {
      tab.press("tab")
      @end_entry()
      @current = (@current + 1) % @fields.size
    }
    :escape => {
      tab.press("escape")
      @forget_typing()
      @fields[@current].refused = none
    }
    :undo => {
      tab.press("ctrl+z")
      if @typing is not none {
        @forget_typing()
      } else if field.refused is not none {
        @fields[@current].refused = none
      } else if @past.pop() is some(before) {
        @future.push(@design)
        @show(before)
      }
    }
    :redo => {
      tab.press("ctrl+shift+z")
      if @typing is none and @future.pop() is some(after) {
        @past.push(@design)
        @show(after)
      }
    }
    :pressure => {
      @end_entry()
      pressure = if @design.boiling_point == 347.4 { Pressure.bar_60 } else { :bar_160 }
      tab.type("Pressure", "{pressure.bar} bar")
      @change(pressure.set_in(@design))
    }
  }
}

test "in every field, what's entered is used or refused, and what's taken back does nothing" {
  set_time_limit(240s)
  seed = each(0..=Setting.all.size)
  setting = Setting.all.get(seed)
  capacity = if setting == :water_capacity { Setting.steam_capacity } else { :water_capacity }
  var model = Model {
    design: Pressure.bar_160.set_in(reheated_tower),
    fields: [Field { setting }, Field { setting: capacity }],
  }

  tab = open_on(model.design)
  var rng = random.new(seed)

  // Undo reaches the design only when nothing is typed, so these steps are drawn more often.
  steps = Step.all[..] + [Step.enter, :undo, :undo, :redo]
  for _ in 0..50 {
    model.take_step(tab, steps[rng.below(steps.size)])
    expect tab.stored(:local, "design") == json.encode(model.design)
    for i, field in model.fields { expect tab.value(field.label()) == model.text(i) }
    expect tab.count(css(".refusal")) == model.fields.count(it => it.refused is not none)
    expect tab.count(css(".toast"), showing: "hasn't been used") == model.notices_due
    if replace(edit model.notices_due, 0) > 0 { wait(11s) }
  }
}
