// The designs that were replaced by opening another, newest first. Undo isn't enough for these,
// since it's lost with its tab, and a link usually opens in a new one.
import json { Json }
import ./design { Design }
import ./examples { Example }

pub type Earlier { pub readonly designs: List<Design> }

pub Earlier is Json

pub fn Earlier.new() -> Earlier { Earlier { designs: [] } }

pub fn Earlier.add(edit self, design: Design) {
  // The design can be had back, from here or from the examples, and it pushes no other out.
  claim @designs.has(design) or any example: Example { example.design == design }
  claim every other in old @designs { @designs.has(other) }

  if Example.all.any(example => example.design == design) { return }
  @designs.retain(other => other != design)
  @designs.insert(0, design)
}
