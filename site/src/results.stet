// The verdict and the main figures.
import icons { Icon }
import ./caution { cautions }
import ./design { Design }
import ./heat { duty }
import ./pinch { pinch, pinch_corner }
import ./presses { Button }
import ./verdict { is_accepted }
import ./wording
import ./workbench

pub view Results(design: Design) {
  <div>
    <Verdict design={design}/>
    <Cautions design={design}/>
  </div>
  <dl class="figures" class.void={not is_accepted(design)}>
    <Figure
      name="Salt flow"
      value={wording.flow(design)}
      note="cooled by {design.salt_in - design.salt_out} K"
    />
    <Figure
      name="Hot tank lasts"
      value={wording.hours(design)}
      note={if is_accepted(design) { "with no sun" } else { "if it could run" }}
    />
    <Figure name="Pinch" value="{pinch(design)} K" note={wording.place(pinch_corner(design))}/>
    <Figure name="Heat" value="{duty(design).rounded()} MW" note="from salt to water"/>
  </dl>
  <div class="advice">
    <p>{wording.advice(design)}</p>
    <Button
      class="primary"
      is_disabled={workbench.least_flow is none or workbench.least_flow == design}
      on.click={workbench.use_least_flow()}
    >
      "Use the least flow"
    </Button>
  </div>
}

view Verdict(design: Design) {
  <div class="verdict" class.rejected={not is_accepted(design)}>
    <h2 aria-live="polite">
      if is_accepted(design) {
        <Icon name={icons.circle_check}/>
        "Design accepted"
      } else {
        <Icon name={icons.octagon_x}/>
        "Design rejected"
      }
    </h2>
    if is_accepted(design) {
      <p>"The pinch has {pinch(design) - design.minimum_pinch} K to spare."</p>
      <p>"The salt has {design.salt_out - design.salt_minimum} K to spare."</p>
    }
    for fault in wording.faults(design) { <p>{fault}</p> }
  </div>
}

view Cautions(design: Design) {
  <div aria-live="polite" tabindex="-1">
    if not cautions(design).is_empty() {
      <div class="caution">
        <h3><Icon name={icons.triangle_alert}/>"Caution"</h3>
        for i, caution in cautions(design) key i { <p>{caution.sentence()}</p> }
        if design != design.confirmed() {
          <button class="small" on.click={workbench.confirm_capacities()}>
            "They're still right"
          </button>
        }
      </div>
    }
  </div>
}

view Figure(name: Str, value: Str, note: Str) {
  <div>
    <dt>{name}</dt>
    <dd class="value">{value}</dd>
    <dd class="note">{note}</dd>
  </div>
}
