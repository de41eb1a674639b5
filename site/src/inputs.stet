// The fields for a design's numbers.
import browser
import icons { Icon }
import widgets/toasts
import ./design { Capacity, Design }
import ./entry
import ./heat { shown_flow }
import ./setting { Setting, setting_for }
import ./steam_table { Pressure, pressure_of }
import ./toolbar
import ./workbench

pub view Inputs() {
  <section class="inputs" aria-label="Design data">
    <div class="group">
      <h2 class="tone-salt">"Molten salt"</h2>
      <Fields settings={[:salt_in, :salt_out]}/>
      <Field quantity={:salt_flow}/>
      <Fields settings={[:salt_minimum, :salt_capacity, :hot_tank]}/>
    </div>
    <div class="group">
      <h2 class="tone-water">"Water and steam"</h2>
      <Fields settings={[:water_in, :steam_out, :steam_flow, :water_capacity, :steam_capacity]}/>
    </div>
    <div class="group">
      <h2 class="tone-plain">"Boiling and the pinch"</h2>
      <PressureField/>
      <Fields settings={[:boiling_point, :latent_heat, :minimum_pinch]}/>
    </div>
    <div class="group">
      <h2 class="tone-reheater">
        <label class="switch">
          <input
            type="checkbox"
            checked={workbench.design.reheat is not none}
            on.change={workbench.set_reheat(checked)}
          />
          "Reheat"
        </label>
      </h2>
      <Fields settings={[:reheat_in, :reheat_out, :reheated_part, :reheat_capacity]}/>
    </div>
  </section>
}

view Fields(settings: List<Setting>) {
  for setting in settings { <Field quantity={:setting(setting)}/> }
}

view PressureField() {
  live current = pressure_of(workbench.design)

  <label class="field">
    <span>"Pressure"</span>
    <select
      value={@current}
      on.change={if value is some(chosen) { change(it => chosen.set_in(it)) }}
    >
      if @current is none { <option value="">"Your own data"</option> }
      for pressure in Pressure.all {
        <option value={pressure.name}>"{pressure.bar} bar"</option>
      }
    </select>
  </label>
}

// Makes a change, and says so if a new boiling point takes an end along.
fn change<E>(make: fn(Design) -> Design fails E) fails E {
  workbench.change(current => {
    next = make(current)
    for end in [Setting.water_in, :steam_out] {
      if next.boiling_point != current.boiling_point
          and end.value_in(next) != end.value_in(current) {
        toasts.show("{end.label} moved with the boiling point, to {next.boiling_point} °C.")
      }
    }

    next
  })
}

// What a field is for. The salt's flow isn't a Setting, since a design doesn't hold it.
type Quantity = setting(Setting) | salt_flow

fn Quantity.name(self) -> Str {
  if self is :setting(it) { it.name } else { "salt_flow" }
}

fn Quantity.label(self) -> Str {
  if self is :setting(it) { it.label } else { "Salt flow" }
}

fn Quantity.unit(self) -> Str {
  if self is :setting(it) { it.unit } else { "kg/s" }
}

fn Quantity.text_in(self, design: Design) -> Text? {
  match self {
    :setting(setting) => setting.format(try setting.value_in(design))
    :salt_flow => "{shown_flow(design)}"
  }
}

// Text that's yet to be entered. `is_only_added` is whether it has only ever been longer than what
// the field held before, so that none of that has been typed again.
data Typing { text: Text, is_only_added: Bool }

// An entry that was refused. It stays in its field, to be corrected.
data Mistake { typed: Text, reason: Text }

// A browser's menu has its own Undo and Redo, and the old text that they bring back isn't typing.
fn is_from_history(event: EventHandle) -> Bool {
  browser.event_of(event)?.as<InputEvent>()?.input_type is some("historyUndo" | "historyRedo")
}

view Field(quantity: Quantity) {
  // Only this is ever entered. A browser's own idea of a change misses a number that's typed again,
  // and counts one that's put back.
  var typing: Typing? = none
  var mistake: Mistake? = none
  live in_use = quantity.text_in(workbench.design)
  live capacity = Capacity.all.first_where(it => quantity == :setting(setting_for(it)))
  live is_in_doubt = @capacity?.is_in_doubt(workbench.design) else false

  // Once the design has changed, the reason may no longer be true. But the click that changed it
  // may be the one that ended the entry, before anyone could read that it was refused.
  task forget_mistake {
    restart on workbench.design

    refused = @mistake.take() else return
    toasts.show(
      "Your entry for {quantity.label()}, “{refused.typed}”, was refused and hasn't been used.",
      kind: :warning,
      duration: 10s,
    )
  }

  // Deleting stray keys takes them back, and doesn't enter the number that's left.
  fn note_typing(text: Str) {
    before = @mistake?.typed else @in_use else return
    was_only_added = @typing?.is_only_added else true
    if @typing is not none and was_only_added and text == before {
      @typing = none
    } else {
      @typing = Typing { text, is_only_added: was_only_added and text.size > before.size }
    }
  }

  fn end_entry() {
    typed = @typing.take()?.text else return

    // Even in a tab that was frozen, a capacity is entered for the boiling point on the screen, and
    // the flow on the screen changes nothing.
    shown = workbench.design
    change(newest => match quantity {
      :setting(setting) => {
        next = entry.enter(newest, setting, typed)
        if @capacity is some(capacity) { next.tying(capacity, shown.boiling_point) } else { next }
      }
      :salt_flow if entry.is_shown_flow(shown, typed) => newest
      :salt_flow => entry.enter_flow(newest, typed)
    }) catch refusal {
      @mistake = Mistake { typed, reason: refusal.reason }
      return
    }

    @mistake = none
  }

  fn take_back() {
    if @typing is none { @mistake = none } else { @typing = none }
  }

  fn press(event: KeyEvent) {
    if event.key == "Enter" { end_entry() }
    if event.key == "Escape" { (@typing, @mistake) = (none, none) }

    // The keys for Undo and Redo go on to the design, unless there's text for them to stop at.
    shortcut = toolbar.shortcut_for(event) else return
    if @typing is none and (@mistake is none or shortcut == :redo) { return }
    event.stop_propagation()
    if shortcut == :undo { take_back() }
  }

  // With no reheat, its fields draw nothing. They're still here to tell of a refused entry.
  number = @in_use else return

  <label class="field" class.doubted={@is_in_doubt}>
    <span>{quantity.label()}</span>
    <input
      inputmode="decimal"
      autocomplete="off"
      aria-label={quantity.label()}
      aria-invalid={@mistake is not none}
      aria-describedby="unit-{quantity.name()} doubt-{quantity.name()} mistake-{quantity.name()}"
      value={@typing?.text else @mistake?.typed else number}
      on.input={if is_from_history(event.handle) { take_back() } else { note_typing(value) }}
      on.change={end_entry()}
      on.blur={end_entry()}
      on.keydown={press(event)}
    />
    <span class="unit" id="unit-{quantity.name()}">{quantity.unit()}</span>
    if @is_in_doubt {
      <span class="doubt" id="doubt-{quantity.name()}" data-tip="In doubt at this boiling point">
        <Icon name={icons.triangle_alert}/>
        <span class="sr-only">"In doubt at this boiling point"</span>
      </span>
    }
  </label>
  if @mistake is some(mistake) {
    <p class="mistake" id="mistake-{quantity.name()}" role="alert">
      "{mistake.reason} Still using {number}."
    </p>
  }
}
