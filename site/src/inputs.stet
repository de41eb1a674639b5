// The fields for a design's numbers.
import ./entry
import ./setting { Setting }
import ./workbench

pub view Inputs() {
  <section class="inputs" aria-label="Design data">
    <Group
      title="Molten salt"
      tone="salt"
      settings={[:salt_in, :salt_out, :salt_minimum, :salt_capacity, :hot_tank]}
    />
    <Group
      title="Water and steam"
      tone="water"
      settings={[:steam_out, :water_in, :steam_flow, :water_capacity, :steam_capacity]}
    />
    <Group title="Boiling" tone="water" settings={[:boiling_point, :latent_heat]}/>
    <Group title="Exchangers" tone="plain" settings={[:minimum_pinch]}/>
  </section>
}

view Group(title: Str, tone: Literal, settings: List<Setting>) {
  <div class="group">
    <h2 class="tone-{tone}">{title}</h2>
    for setting in settings { <Field setting={setting}/> }
  </div>
}

// An entry that was refused. It stays in its field, to be corrected.
data Mistake { typed: Text, reason: Text }

view Field(setting: Setting) {
  var mistake: Mistake? = none
  live in_use = setting.format(setting.value_in(workbench.design))

  // Once the design has changed, the reason may no longer be true.
  task forget_mistake {
    restart on workbench.design

    @mistake = none
  }

  fn enter(typed: Str) {
    next = entry.enter(workbench.design, setting, typed) catch refusal {
      @mistake = Mistake { typed, reason: refusal.reason }
      return
    }

    @mistake = none
    workbench.change_to(next)
  }

  <label class="field">
    <span>{setting.label}</span>
    <input
      inputmode="decimal"
      autocomplete="off"
      aria-label={setting.label}
      aria-invalid={@mistake is not none}
      aria-describedby="unit-{setting.name} mistake-{setting.name}"
      value={@mistake?.typed else @in_use}
      on.change={enter(value)}
      on.keydown.escape={@mistake = none}
    />
    <span class="unit" id="unit-{setting.name}">{setting.unit}</span>
  </label>
  if @mistake is some(mistake) {
    <p class="mistake" id="mistake-{setting.name}" role="alert">
      "{mistake.reason} Still using {@in_use}."
    </p>
  }
}
