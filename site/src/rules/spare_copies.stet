// The copies of symbols that the linker discarded, since it kept another piece's in their place.

// `piece` has a `symbol`, such as a weak default handler, that's `replaced_by` another piece's.
pub data SpareCopy { piece: Text, symbol: Text, replaced_by: Text }

// Whether the map shows that the piece refers to the symbol of which it has a spare copy.
pub type CopyUse = recorded | unrecorded

// They're filed by what replaced them, so that a saving need look only at its own pieces'.
pub type SpareCopies { filed: Map<Text, Map<SpareCopy, CopyUse>> = Map() }
  claim every replacer, copies in @filed {
    every spare, _ in copies { spare.replaced_by == replacer }
  }

pub fn SpareCopies.new() -> SpareCopies { SpareCopies {} }

pub fn SpareCopies.add(edit self, spare: SpareCopy, use: CopyUse) {
  @filed.get_or_insert(spare.replaced_by, Map())[spare] = use
}

// Returns none if there's no such copy.
pub fn SpareCopies.use_of(self, spare: SpareCopy) -> CopyUse? {
  (try @filed.get(spare.replaced_by)).get(spare)
}

// The copies that `piece` replaced, with or without those whose use isn't recorded.
pub fn SpareCopies.replaced_by(self, piece: Str, with_unrecorded: Bool) -> List<SpareCopy> {
  claim every spare: SpareCopy {
    result.has(spare)
      == (spare.replaced_by == piece
        and @use_of(spare) is some(use)
        and (use is :recorded or with_unrecorded))
  }

  copies = @filed.get(piece) else return []
  var found = List<SpareCopy>()
  for spare, use in copies {
    invariant every other: SpareCopy {
      found.has(other)
        == (not _rest.has(other)
          and copies.get(other) is some(its_use)
          and (its_use is :recorded or with_unrecorded))
    }

    if use is :recorded or with_unrecorded { found.push(spare) }
  }

  found
}
