// The designs that have been kept, to compare.
import json { Json }
import ./design { Design }
import ./verdict { is_accepted }

must not panic

// A rejected design is never kept.
pub type Shortlist { pub readonly designs: List<Design> }
  claim @designs.all(design => is_accepted(design))

pub Shortlist is Json

pub fn Shortlist.new() -> Shortlist { Shortlist { designs: [] } }

pub fn Shortlist.can_add(self, design: Design) -> Bool {
  is_accepted(design) and not @designs.has(design)
}

pub fn Shortlist.add(edit self, design: Design) {
  claim if is_accepted(design) { @designs.has(design) }

  // A new design goes last, none is kept twice, and the others stay as they were.
  spec is_new = is_accepted(design) and not old @designs.has(design)
  claim if is_new { @designs == old @designs + [design] } else { @designs == old @designs }

  if @can_add(design) { @designs.push(design) }
}

pub fn Shortlist.remove(edit self, design: Design) {
  claim @designs == (old @designs).filter(other => other != design)

  // That design goes, and no other is lost with it.
  claim not @designs.has(design)
  claim every other in old @designs { other == design or @designs.has(other) }

  @designs.retain(other => other != design)
}
