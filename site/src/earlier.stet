// The designs that were replaced by opening another, newest first. Undo isn't enough for these,
// since it's lost with its tab, and a link usually opens in a new one.
import json { Json }
import ./design { Design }
import ./examples { Example }

pub type Earlier { pub readonly designs: List<Design> }

pub Earlier is Json

pub fn Earlier.new() -> Earlier { Earlier { designs: [] } }

pub fn Earlier.add(edit self, design: Design) {
  // The design can be had back, from here or from the examples, and it pushes no other out.
  claim @designs.has(design) or any example: Example { example.design == design }
  claim every other in old @designs { @designs.has(other) }

  if Example.all.any(example => example.design == design) { return }
  @designs.retain(other => other != design)
  @designs.insert(0, design)
}

// Returns the designs, so that they can be put back.
pub fn Earlier.clear(edit self) -> List<Design> {
  claim @designs.is_empty() and result == old @designs

  replace(edit @designs, [])
}

pub fn Earlier.put_back(edit self, cleared: [Design]) {
  claim if old @designs.is_empty() { @designs == cleared }

  // Any that were added since are newer, so they stay in front, and aren't listed a second time.
  claim every design in cleared { @designs.has(design) }
  claim (old @designs).is_prefix_of(@designs)
  claim every design in @designs[old @designs.size..] {
    cleared.has(design) and not (old @designs).has(design)
  }

  @designs.append(cleared.filter(design => not @designs.has(design)))
}
