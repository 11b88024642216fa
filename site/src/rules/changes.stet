// How the pieces differ between two builds.
import ./firmware { Footprint }

pub table Status | label: Str {
  added          | "New"
  removed        | "Gone"
  resized        | "Resized"
}

// `growth` is negative for a piece that shrank.
pub data Change { piece: Text, status: Status, growth: Footprint }

pub fn changes_between(before: Map<Text, Footprint>, after: Map<Text, Footprint>) -> List<Change> {
  var found = List<Change>()
  for piece, now in after {
    was = before.get(piece)
    if was == now { continue }
    status: Status = if was is none { :added } else { :resized }
    found.push(Change { piece, status, growth: growth(was else Footprint {}, now) })
  }

  for piece, was in before {
    if after.has(piece) { continue }
    found.push(Change { piece, status: :removed, growth: growth(was, Footprint {}) })
  }

  found
}

fn growth(was: Footprint, now: Footprint) -> Footprint {
  Footprint { flash: now.flash - was.flash, ram: now.ram - was.ram }
}
