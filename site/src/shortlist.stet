// The designs that have been kept, to compare.
import json { Json }
import ./design { Design }
import ./verdict { is_accepted }

// A rejected design is never kept.
pub type Shortlist { pub readonly designs: List<Design> }
  claim @designs.all(design => is_accepted(design))

pub Shortlist is Json

pub fn Shortlist.new() -> Shortlist { Shortlist { designs: [] } }

pub fn Shortlist.can_add(self, design: Design) -> Bool {
  is_accepted(design) and not @designs.has(design)
}

pub fn Shortlist.add(edit self, design: Design) {
  claim if is_accepted(design) { @designs.has(design) }

  if @can_add(design) { @designs.push(design) }
}

pub fn Shortlist.remove(edit self, design: Design) { @designs.retain(other => other != design) }
