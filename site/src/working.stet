// The sums behind the figures, for an engineer who wants to check them.
import ./design { Design }
import ./heat { duty }
import ./wording

pub view Working(design: Design) {
  heat = "{duty(design).rounded()} MW"
  warming = "{design.water_capacity} × {design.boiling_point - design.water_in}"
  superheating = "{design.steam_capacity} × {design.steam_out - design.boiling_point}"
  reheating = match design.reheat {
    some(it) => " + {it.part}% × {it.capacity} × {it.outlet - it.inlet}"
    none => ""
  }

  cooling = "{design.salt_capacity} × {design.salt_in - design.salt_out}"

  <section class="chapter">
    <header>
      <hgroup>
        <h2>"The working"</h2>
        <p>
          "Each heat capacity is a mean over its range. There's no heat loss or pressure drop. "
          "The sums use the exact salt flow, which is shown rounded up."
        </p>
      </hgroup>
    </header>
    <dl class="working panel">
      <div class="tone-water">
        <dt>"The water gains {heat}"</dt>
        <dd>
          "{design.steam_flow} kg/s × ({warming} + {design.latent_heat} + {superheating}{reheating}) kJ/kg"
        </dd>
      </div>
      <div class="tone-salt">
        <dt>"The salt loses {heat}"</dt>
        <dd>"{wording.flow(design)} × ({cooling}) kJ/kg"</dd>
      </div>
      <div class="tone-plain">
        <dt>"The hot tank lasts {wording.hours(design)}"</dt>
        <dd>"{design.hot_tank.with_commas()} t ÷ {wording.flow(design)}, rounded down"</dd>
      </div>
    </dl>
  </section>
}
