// How the pieces differ between two builds.
import ./firmware { Firmware, Footprint, taken_by, taken_by_all, used_in }
import ./map { Memory }

pub table Status | label: Str {
  added          | "New"
  removed        | "Gone"
  resized        | "Resized"
}

// `growth` is negative for a piece that shrank.
pub data Change { piece: Text, status: Status, growth: Footprint }

spec fn is_true(change: Change, before: Map<Text, Footprint>, after: Map<Text, Footprint>) -> Bool {
  piece = change.piece
  before.get(piece) != after.get(piece)
    and (change.status is :added) == (not before.has(piece))
    and (change.status is :removed) == (not after.has(piece))
    and taken_by(piece, before, :flash) + change.growth.flash == taken_by(piece, after, :flash)
    and taken_by(piece, before, :ram) + change.growth.ram == taken_by(piece, after, :ram)
}

spec fn total_growth(changes: [Change], memory: Memory) -> Int {
  changes.sum(it => if memory is :flash { it.growth.flash } else { it.growth.ram })
}

pub fn changes_between(before: Map<Text, Footprint>, after: Map<Text, Footprint>) -> List<Change> {
  // Each piece that differs is listed, just once, and no other is.
  claim every piece: Text {
    if before.get(piece) != after.get(piece) {
      any change in result { change.piece == piece }
    }
  }

  claim result.all_distinct(change => change.piece)
  claim every change in result { is_true(change, before, after) }
  claim every memory: Memory {
    total_growth(result, memory) == taken_by_all(after, memory) - taken_by_all(before, memory)
  }

  var found = List<Change>()

  // The proof crosses each piece off both builds as it's dealt with.
  spec var left_before = SpecMap.of(before)
  for piece, now in after {
    invariant lists_all_but(left_before, _rest, found, before, after)
    invariant every name: Text {
      left_before.get(name)
        == if after.has(name) and not _rest.has(name) { none } else { before.get(name) }
    }

    spec left_before = left_before.without(piece)
    was = before.get(piece)
    if was == now { continue }
    status: Status = if was is none { :added } else { :resized }
    found.push(Change { piece, status, growth: growth(was else Footprint {}, now) })
  }

  for piece, was in before {
    invariant lists_all_but(left_before, SpecMap<Text, Footprint>(), found, before, after)
    invariant every name: Text {
      left_before.get(name)
        == if after.has(name) or not _rest.has(name) { none } else { before.get(name) }
    }

    spec left_before = left_before.without(piece)
    if after.has(piece) { continue }
    found.push(Change { piece, status: :removed, growth: growth(was, Footprint {}) })
  }

  prove left_before.is_empty()
  found
}

// Whether `found` accounts for all the difference, but for the pieces that are left in each build.
spec fn lists_all_but(
  left_before: SpecMap<Text, Footprint>,
  left_after: SpecMap<Text, Footprint>,
  found: [Change],
  before: Map<Text, Footprint>,
  after: Map<Text, Footprint>,
) -> Bool {
  found.all_distinct(change => change.piece)
    and (every change in found {
      not left_before.has(change.piece) and not left_after.has(change.piece)
    })
    and (every piece: Text {
      left_before.has(piece)
        or left_after.has(piece)
        or before.get(piece) == after.get(piece)
        or any change in found { change.piece == piece }
    })
    and every memory: Memory {
      total_growth(found, memory) + total_left(left_after, memory) - total_left(left_before, memory)
        == taken_by_all(after, memory) - taken_by_all(before, memory)
    }
}

spec fn total_left(pieces: SpecMap<Text, Footprint>, memory: Memory) -> Int {
  pieces.entry_list().sum(it => if memory is :flash { it.value.flash } else { it.value.ram })
}

fn growth(was: Footprint, now: Footprint) -> Footprint {
  Footprint { flash: now.flash - was.flash, ram: now.ram - was.ram }
}

// The changes add up to the difference between the two builds' used bytes.
pub proof fn changes_add_up(before: Firmware, after: Firmware, memory: Memory) {
  claim if changes_between(before.pieces, after.pieces) returns changes {
    used_in(before.usages, memory) + total_growth(changes, memory) == used_in(after.usages, memory)
  }
}
