// The lemmas behind the claims on savings.
part of savings

spec fn is_true_of(saving: Saving, firmware: Firmware) -> Bool {
  are_the_calls_to(saving.piece, saving.uses, firmware.kept.references, firmware.own)
    and nothing_that_stays_needs(saving.piece, saving.leaving, firmware)
    and all_the_rest_go(saving.piece, saving.leaving, firmware)
    and frees_their_bytes(saving, firmware)
    and is_right_cause(saving.still_read, saving.uses, saving.leaving, firmware)
}

spec fn are_those_that_go(called: Str, leaving: [Text], firmware: Firmware) -> Bool {
  leaving.all_distinct(piece => piece)
    and all_the_rest_go(called, leaving, firmware)
    and nothing_that_stays_needs(called, leaving, firmware)
}

spec fn names_nothing_discarded(saving: Saving, firmware: Firmware) -> Bool {
  not firmware.map.discarded.has(saving.piece)
    and (every link in saving.uses { firmware.map.is_kept(link) })
    and every piece in saving.leaving { not firmware.map.discarded.has(piece) }
}

proof fn kept_code_is_not_discarded(saving: Saving, firmware: Firmware) {
  require is_true_of(saving, firmware)
  claim names_nothing_discarded(saving, firmware)

  prove saving.uses[0].to == saving.piece and firmware.map.is_kept(saving.uses[0])
}

// If `without` leaves out only the calls to `called`, it loses nothing that's still needed.
proof fn nothing_needed_leaves(firmware: Firmware, called: Str, without: Trace, leaving: [Text]) {
  require every link in firmware.kept.references {
    if is_library(link.to, firmware.own) and not is_call_to(called, link, firmware.own) {
      without.references.has(link)
    }
  }

  require identical(without.own, firmware.own)
  require every link in anchors(firmware) { without.references.has(link) }
  require leaving == firmware.kept.pulls.keys().filter(other => not without.pulls.has(other))
  claim nothing_that_stays_needs(called, leaving, firmware)

  // Whatever stays has a chain in `without`, so all that it needs has one too.
  prove every keeper: Text {
    if stays(keeper, leaving, firmware) and is_library(keeper, firmware.own) {
      without.pulls.has(keeper)
    }
  }

  prove every piece in leaving {
    every path: List<Reference> {
      if is_path_to(piece, path, firmware.kept.references, firmware.own) {
        not survives(path[0], called, leaving, firmware)
      }
    }
  } by {
    if is_path_to(piece, path, firmware.kept.references, firmware.own)
        and survives(path[0], called, leaving, firmware) {
      no_chain_is_missed(without, piece, path)
    }
  }
}

// A chain in `without` is a path that stands alone, once any made-up request is taken off it.
proof fn chain_shows_need(
  firmware: Firmware,
  called: Str,
  without: Trace,
  piece: Str,
  chain: [Reference],
) {
  require every link in without.references {
    anchors(firmware).has(link)
      or (firmware.kept.references.has(link) and not is_call_to(called, link, firmware.own))
  }

  require is_chain_to(piece, chain, without.references, firmware.own)
    and firmware.kept.pulls.has(piece)
  claim is_still_needed(piece, called, firmware)

  path = if anchors(firmware).has(chain[0]) { chain[1..] } else { chain }
  prove is_path_to(piece, path, firmware.kept.references, firmware.own)
    and stands_alone(path[0], called, firmware)
}
