// A design as an entry in a list.
import icons { Icon }
import ./caution { cautions }
import ./contrast { details }
import ./design { Design }

// The title has to give the design's ends, since the details leave them out.
pub view Summary(title: Str, design: Design, listed: List<Design>) {
  <span class="summary">
    <span class="title">{title}</span>
    if design.reheat is not none { " " <small class="reheat">"With reheat"</small> }
    if not cautions(design).is_empty() {
      " "
      <small class="mark"><Icon name={icons.triangle_alert}/>"Caution"</small>
    }
    for i, detail in details(design, listed) key i { " " <small>{detail.text_for(design)}</small> }
  </span>
}
