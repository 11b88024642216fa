// A piece that has a spare copy of a symbol, such as a weak default handler, uses another's only if
// that's in the link anyway. The copy comes back if the other piece goes.
import ./firmware { Firmware }
import ./map { MapFile, Reference }
import ./spare_copies { SpareCopy }
import ./trace { Route, Trace, is_chain_to, no_chain_is_missed }

// Whether it's a chain that keeps `piece`, with no reference from a piece that has a spare copy.
pub spec fn is_firm_chain(piece: Str, chain: [Reference], map: MapFile, own: Set<Text>) -> Bool {
  is_chain_to(piece, chain, map.references, own) and every link in chain {
    not map.discarded.has(link.from)
      and not map.discarded.has(link.to)
      and not map.discarded_symbols.has((link.to, link.symbol))
      and not map.has_spare_copy(link)
      and not link.is_left_out(own)
  }
}

// If nothing else explains a piece, a reference from a piece with a spare copy is the best answer.
pub spec fn pulls_nothing(link: Reference, map: MapFile, own: Set<Text>) -> Bool {
  map.has_spare_copy(link) and any route: Route { is_firm_chain(link.to, route.path, map, own) }
}

pub fn references_that_pull(map: MapFile, own: Set<Text>) -> List<Reference> {
  claim every link: Reference {
    result.has(link)
      == (map.references.has(link)
        and not link.is_left_out(own)
        and not pulls_nothing(link, map, own))
  }

  candidates = map.references.filter(link => not link.is_left_out(own))
  if not candidates.any(link => map.has_spare_copy(link)) { return candidates }
  firm = Trace(map.references.filter(link => is_firm(link, map, own)), own)
  prove every piece: Text {
    firm.pulls.has(piece) == any route: Route { is_firm_chain(piece, route.path, map, own) }
  } by {
    firm_chains_are_found(piece, firm, map)
  }

  candidates.filter(link => not map.has_spare_copy(link) or not firm.pulls.has(link.to))
}

fn is_firm(link: Reference, map: MapFile, own: Set<Text>) -> Bool {
  map.is_kept(link) and not map.has_spare_copy(link) and not link.is_left_out(own)
}

proof fn firm_chains_are_found(piece: Str, firm: Trace, map: MapFile) {
  require every link: Reference {
    firm.references.has(link) == (map.references.has(link) and is_firm(link, map, firm.own))
  }

  claim firm.pulls.has(piece)
    == any route: Route { is_firm_chain(piece, route.path, map, firm.own) }

  if firm.chain_to(piece) is some(chain) {
    prove is_firm_chain(piece, Route { path: chain }.path, map, firm.own)
  } else {
    prove every route: Route { not is_firm_chain(piece, route.path, map, firm.own) } by {
      if is_firm_chain(piece, route.path, map, firm.own) {
        no_chain_is_missed(firm, piece, route.path)
      }
    }
  }
}

// A copy that no reference records may be unused, so it's only worth a warning if the firmware has
// an overflow to cover.
spec fn is_spare(spare: SpareCopy, firmware: Firmware) -> Bool {
  use = firmware.map.spare_copies.use_of(spare) else return false
  use is :recorded or any usage in firmware.usages { usage.overflow > 0 }
}

// A copy is needed again if what replaced it goes and its piece stays, unless its use is among the
// calls that are dropped.
pub spec fn are_brought_back(
  copies: [SpareCopy],
  dropped: [Reference],
  leaving: [Text],
  firmware: Firmware,
) -> Bool {
  every spare: SpareCopy {
    copies.has(spare)
      == (is_spare(spare, firmware)
        and leaving.has(spare.replaced_by)
        and not leaving.has(spare.piece)
        and not firmware.map.discarded.has(spare.piece)
        and not any link in dropped {
          link.from == spare.piece and link.symbol == spare.symbol and link.to == spare.replaced_by
        })
  }
}

pub fn brought_back(dropped: [Reference], leaving: [Text], firmware: Firmware) -> List<SpareCopy> {
  claim are_brought_back(result, dropped, leaving, firmware)

  gone = Set.of(leaving)
  dropped_uses = Set.of(dropped.map(link => link.as_spare_copy()))
  is_too_large = firmware.usages.any(usage => usage.overflow > 0)
  var replaced = List<SpareCopy>()
  for at, piece in leaving {
    invariant every spare: SpareCopy {
      replaced.has(spare) == (leaving[..at].has(spare.replaced_by) and is_spare(spare, firmware))
    }

    replaced += firmware.map.spare_copies.replaced_by(piece, is_too_large)
  }

  replaced.filter(
    it => not gone.has(it.piece)
      and not firmware.map.discarded.has(it.piece)
      and not dropped_uses.has(it)
  )
}
