// The fields for a design's numbers.
import icons { Icon }
import ./keys
import ./presses
import ./quantity { Quantity }
import ./setting { Setting }
import ./steam_table { Pressure, pressure_of }
import ./typing
import ./workbench

pub view Inputs() {
  <section class="inputs" aria-label="Design data">
    <div class="group">
      <h2 class="tone-salt">"Molten salt"</h2>
      <Fields settings={[:salt_in, :salt_out]}/>
      <Field quantity={:salt_flow}/>
      <Fields settings={[:salt_minimum, :salt_capacity, :hot_tank]}/>
    </div>
    <div class="group">
      <h2 class="tone-water">"Water and steam"</h2>
      <Fields settings={[:water_in, :steam_out, :steam_flow, :water_capacity, :steam_capacity]}/>
    </div>
    <div class="group">
      <h2 class="tone-plain">"Boiling and the pinch"</h2>
      <PressureField/>
      <Fields settings={[:boiling_point, :latent_heat, :minimum_pinch]}/>
    </div>
    <div class="group">
      <h2 class="tone-reheater">
        <label class="switch">
          <input
            type="checkbox"
            checked={workbench.design.reheat is not none}
            on.change={workbench.set_reheat(checked)}
          />
          "Reheat"
        </label>
      </h2>
      <Fields settings={[:reheat_in, :reheat_out, :reheated_part, :reheat_capacity]}/>
    </div>
  </section>
}

view Fields(settings: List<Setting>) {
  for setting in settings { <Field quantity={:setting(setting)}/> }
}

view PressureField() {
  live current = pressure_of(workbench.design)

  <label class="field">
    <span>"Pressure"</span>
    <select
      value={@current}
      on.change={
        if value is some(chosen) {
          workbench.change_and_tell_of_moved_ends(it => chosen.set_in(it))
        }
      }
    >
      if @current is none { <option value="">"Your own data"</option> }
      for pressure in Pressure.all {
        <option value={pressure.name}>"{pressure.bar} bar"</option>
      }
    </select>
  </label>
}

view Field(quantity: Quantity) {
  live refusal = typing.refusals.get(quantity)
  live typed = typing.typed_in(quantity)
  live is_in_doubt = quantity.capacity()?.is_in_doubt(workbench.design) else false

  // With no reheat, its fields draw nothing.
  number = quantity.text_in(workbench.design) else return

  <label class="field" class.doubted={@is_in_doubt}>
    <span>{quantity.label()}</span>
    <input
      inputmode="decimal"
      autocomplete="off"
      aria-label={quantity.label()}
      aria-invalid={@refusal is not none}
      aria-describedby="unit-{quantity.name()} doubt-{quantity.name()} refusal-{quantity.name()}"
      value={@typed else @refusal?.typed else number}
      on.input={keys.edit_field(quantity, value, event.handle)}
      on.blur={presses.leave_field()}
      on.keydown={keys.press_in_field(quantity, event)}
    />
    <span class="unit" id="unit-{quantity.name()}">{quantity.unit()}</span>
    if @is_in_doubt {
      <span class="doubt" id="doubt-{quantity.name()}" data-tip="In doubt at this boiling point">
        <Icon name={icons.triangle_alert}/>
        <span class="sr-only">"In doubt at this boiling point"</span>
      </span>
    }
  </label>
  if @refusal is some(refusal) {
    <p class="refusal" id="refusal-{quantity.name()}" role="alert">
      "{refusal.reason} Still using {number}."
    </p>
  }
}
