// The lemmas behind the claims on savings.
part of savings

spec fn is_true_of(saving: Saving, firmware: Firmware) -> Bool {
  are_the_calls_to(saving.piece, saving.dropped, firmware.kept.references, firmware.own)
    and nothing_that_stays_needs([saving.piece], saving.outcome.leaving, firmware)
    and all_the_rest_go([saving.piece], saving.outcome.leaving, firmware)
    and is_outcome_of(saving.dropped, saving.outcome, firmware)
}

spec fn are_those_that_go(called: [Text], leaving: [Text], firmware: Firmware) -> Bool {
  leaving.all_distinct(piece => piece)
    and all_the_rest_go(called, leaving, firmware)
    and nothing_that_stays_needs(called, leaving, firmware)
}

spec fn names_nothing_discarded(saving: Saving, firmware: Firmware) -> Bool {
  not firmware.map.discarded.has(saving.piece)
    and (every link in saving.dropped { firmware.map.is_kept(link) })
    and every piece in saving.outcome.leaving { not firmware.map.discarded.has(piece) }
}

proof fn kept_code_is_not_discarded(saving: Saving, firmware: Firmware) {
  require is_true_of(saving, firmware)
  claim names_nothing_discarded(saving, firmware)

  prove saving.dropped[0].to == saving.piece and firmware.map.is_kept(saving.dropped[0])
}

// Whether `held` and `without` are the two searches that `leaving_by_call` makes.
spec fn are_the_searches(held: Trace, without: Trace, firmware: Firmware) -> Bool {
  identical(held.own, firmware.own)
    and identical(without.own, firmware.own)
    and (every link in firmware.kept.references { held.references.has(link) })
    and (every link in held.references {
      firmware.kept.references.has(link) or (link.is_request() and is_anchored(link.to, firmware))
    })
    and (every piece: Text {
      if is_anchored(piece, firmware) {
        any link in held.references { link.is_request() and link.to == piece }
      }
    })
    and (every link in held.references {
      link.is_library_call(firmware.own) or without.references.has(as_seen_by_root(link, held))
    })
    and every seen in without.references {
      any link in held.references {
        not link.is_library_call(firmware.own) and seen == as_seen_by_root(link, held)
      }
    }
}

spec fn is_anchored(piece: Str, firmware: Firmware) -> Bool {
  firmware.is_unexplained(piece) and firmware.footprint(piece) != Footprint {}
}

// Whether the searches say that `piece` outlasts the calls to `called`.
spec fn outlasts(piece: Str, called: Text, held: Trace, without: Trace) -> Bool {
  held.pulls.get(piece) is some(pull) and (pull.root != called or without.pulls.has(piece))
}

proof fn right_pieces_go(
  called: Text,
  leaving: [Text],
  held: Trace,
  without: Trace,
  firmware: Firmware,
) {
  require are_the_searches(held, without, firmware)
  require every piece: Text {
    leaving.has(piece)
      == (firmware.kept.pulls.has(piece)
        and held.pulls.get(piece)?.root == called
        and not without.pulls.has(piece))
  }

  claim all_the_rest_go([called], leaving, firmware)
  claim nothing_that_stays_needs([called], leaving, firmware)

  prove every piece, _ in firmware.kept.pulls { held.pulls.has(piece) } by {
    kept_is_held(piece, held, firmware)
  }

  prove every piece, _ in firmware.kept.pulls {
    leaving.has(piece) or is_still_needed(piece, [called], firmware)
  } by {
    if not leaving.has(piece) {
      what_outlasts_is_needed(piece, called, held, without, firmware)
    }
  }

  prove every keeper: Text {
    if stays(keeper, leaving, firmware) and is_library(keeper, firmware.own) {
      outlasts(keeper, called, held, without)
    }
  }

  prove every piece in leaving {
    every route: Route {
      if is_path_to(piece, route.path, firmware.kept.references, firmware.own) {
        not survives(route.path[0], [called], leaving, firmware)
      }
    }
  } by {
    if is_path_to(piece, route.path, firmware.kept.references, firmware.own)
        and survives(route.path[0], [called], leaving, firmware) {
      what_is_needed_outlasts(piece, route.path, called, held, without, firmware)
    }
  }
}

proof fn kept_is_held(piece: Str, held: Trace, firmware: Firmware) {
  require identical(held.own, firmware.own) and firmware.kept.pulls.has(piece)
  require every link in firmware.kept.references { held.references.has(link) }
  claim held.pulls.has(piece)

  if firmware.kept.chain_to(piece) is some(chain) { no_chain_is_missed(held, piece, chain) }
}

proof fn reached_is_held(piece: Str, held: Trace, without: Trace, firmware: Firmware) {
  require are_the_searches(held, without, firmware) and without.pulls.has(piece)

  decreases without.pulls[piece].distance

  claim held.pulls.has(piece)

  from = without.pulls[piece].reference.from
  if is_library(from, firmware.own) { reached_is_held(from, held, without, firmware) }
}

proof fn what_is_needed_outlasts(
  piece: Str,
  path: [Reference],
  called: Text,
  held: Trace,
  without: Trace,
  firmware: Firmware,
) {
  require are_the_searches(held, without, firmware)
  require is_path_to(piece, path, firmware.kept.references, firmware.own)
  require outlasts(path[0].from, called, held, without)
    or (not is_library(path[0].from, firmware.own)
      and not is_call_to(called, path[0], firmware.own))
  claim outlasts(piece, called, held, without)

  last = path.size - 1
  if last > 0 {
    what_is_needed_outlasts(path[last].from, path[..last], called, held, without, firmware)
  }

  outlasting_spreads(path[last], called, held, without, firmware)
}

proof fn outlasting_spreads(
  link: Reference,
  called: Text,
  held: Trace,
  without: Trace,
  firmware: Firmware,
) {
  require are_the_searches(held, without, firmware)
  require held.references.has(link) and is_library(link.to, firmware.own)
  require outlasts(link.from, called, held, without)
    or (not is_library(link.from, firmware.own) and not is_call_to(called, link, firmware.own))
  claim outlasts(link.to, called, held, without)
}

// A piece under another root is needed by way of its own chain.
proof fn other_roots_are_needed(
  piece: Str,
  called: Text,
  held: Trace,
  without: Trace,
  firmware: Firmware,
) {
  require are_the_searches(held, without, firmware)
  require held.pulls.has(piece) and held.pulls[piece].root != called

  decreases held.pulls[piece].distance

  claim is_anchored(piece, firmware) or is_still_needed(piece, [called], firmware)

  link = held.pulls[piece].reference
  if is_library(link.from, firmware.own) {
    other_roots_are_needed(link.from, called, held, without, firmware)
  }

  if firmware.kept.references.has(link) { need_spreads(link, [called], firmware) }
}

// One under `called` is needed by way of its chain in `without`.
proof fn what_outlasts_is_needed(
  piece: Str,
  called: Text,
  held: Trace,
  without: Trace,
  firmware: Firmware,
) {
  require are_the_searches(held, without, firmware) and outlasts(piece, called, held, without)

  decreases without.pulls.get(piece)?.distance else 0

  claim is_anchored(piece, firmware) or is_still_needed(piece, [called], firmware)

  if held.pulls[piece].root != called {
    other_roots_are_needed(piece, called, held, without, firmware)
    return
  }

  seen = without.pulls[piece].reference
  link = held.references.first_where(
    it => not it.is_library_call(firmware.own) and seen == as_seen_by_root(it, held)
  ) else return
  if seen != link {
    // It was taken to be a request, so it's from under another root.
    other_roots_are_needed(link.from, called, held, without, firmware)
  } else if is_library(link.from, firmware.own) {
    reached_is_held(link.from, held, without, firmware)
    what_outlasts_is_needed(link.from, called, held, without, firmware)
  }

  if firmware.kept.references.has(link) { need_spreads(link, [called], firmware) }
}

proof fn need_spreads(link: Reference, called: [Text], firmware: Firmware) {
  require firmware.kept.references.has(link) and is_library(link.to, firmware.own)
  require stands_alone(link, called, firmware) or is_still_needed(link.from, called, firmware)
  claim is_still_needed(link.to, called, firmware)

  if stands_alone(link, called, firmware) {
    prove shows_need(Route { path: [link] }.path, link.to, called, firmware)
  } else {
    prove every route: Route {
      if shows_need(route.path, link.from, called, firmware) {
        shows_need(Route { path: route.path + [link] }.path, link.to, called, firmware)
      }
    }
  }
}

// Whether `dropped` has just the application's calls to the `called` pieces.
spec fn are_dropped(called: [Text], dropped: [Reference], firmware: Firmware) -> Bool {
  every link in firmware.kept.references {
    dropped.has(link) == is_call_to_any(called, link, firmware.own)
  }
}

// Whether `without` is the search that `without_calls` makes.
spec fn is_search_without(called: [Text], without: Trace, firmware: Firmware) -> Bool {
  identical(without.own, firmware.own)
    and (every link in firmware.kept.references {
      is_call_to_any(called, link, firmware.own) or without.references.has(link)
    })
    and (every piece: Text {
      if is_anchored(piece, firmware) {
        any link in without.references { link.is_request() and link.to == piece }
      }
    })
    and every link in without.references {
      (firmware.kept.references.has(link) and not is_call_to_any(called, link, firmware.own))
        or (link.is_request() and is_anchored(link.to, firmware))
    }
}

proof fn what_the_search_loses_goes(
  called: [Text],
  leaving: [Text],
  without: Trace,
  firmware: Firmware,
) {
  require is_search_without(called, without, firmware)
  require every piece: Text {
    leaving.has(piece) == (firmware.kept.pulls.has(piece) and not without.pulls.has(piece))
  }

  claim all_the_rest_go(called, leaving, firmware)
  claim nothing_that_stays_needs(called, leaving, firmware)

  prove every piece, _ in firmware.kept.pulls {
    leaving.has(piece) or is_still_needed(piece, called, firmware)
  } by {
    if not leaving.has(piece) { what_is_found_is_needed(piece, called, without, firmware) }
  }

  // Whatever stays has a chain in `without`, so all that it needs has one too.
  prove every keeper: Text {
    if stays(keeper, leaving, firmware) and is_library(keeper, firmware.own) {
      without.pulls.has(keeper)
    }
  }

  prove every piece in leaving {
    every route: Route {
      if is_path_to(piece, route.path, firmware.kept.references, firmware.own) {
        not survives(route.path[0], called, leaving, firmware)
      }
    }
  } by {
    if is_path_to(piece, route.path, firmware.kept.references, firmware.own)
        and survives(route.path[0], called, leaving, firmware) {
      no_chain_is_missed(without, piece, route.path)
    }
  }
}

proof fn what_is_found_is_needed(piece: Str, called: [Text], without: Trace, firmware: Firmware) {
  require is_search_without(called, without, firmware) and without.pulls.has(piece)

  decreases without.pulls[piece].distance

  claim is_anchored(piece, firmware) or is_still_needed(piece, called, firmware)

  link = without.pulls[piece].reference
  if is_library(link.from, firmware.own) {
    what_is_found_is_needed(link.from, called, without, firmware)
  }

  if firmware.kept.references.has(link) { need_spreads(link, called, firmware) }
}

// The rules leave no choice of which pieces go.
proof fn same_pieces_go(called: [Text], first: [Text], second: [Text], firmware: Firmware) {
  require are_those_that_go(called, first, firmware) and are_those_that_go(called, second, firmware)
  claim every piece: Text { first.has(piece) == second.has(piece) }

  prove every piece in first { second.has(piece) } by {
    what_goes_is_not_needed(piece, called, first, firmware)
  }

  prove every piece in second { first.has(piece) } by {
    what_goes_is_not_needed(piece, called, second, firmware)
  }
}

proof fn what_goes_is_not_needed(piece: Str, called: [Text], leaving: [Text], firmware: Firmware) {
  require are_those_that_go(called, leaving, firmware) and leaving.has(piece)
  claim not is_still_needed(piece, called, firmware)

  prove every route: Route {
    if shows_need(route.path, piece, called, firmware) {
      survives(route.path[0], called, leaving, firmware)
    }
  }
}

proof fn certainty_is_shared(first: Outcome, second: Outcome, firmware: Firmware) {
  require is_as_sure_as_it_can_be(first, firmware) and is_as_sure_as_it_can_be(second, firmware)
  require every piece: Text { first.leaving.has(piece) == second.leaving.has(piece) }
  require every spare: SpareCopy { first.returning.has(spare) == second.returning.has(spare) }
  require (first.still_read is none) == (second.still_read is none)
  claim first.certainty() == second.certainty()

  prove if first.returning.first() is some(spare) { second.returning.has(spare) }
  prove if second.returning.first() is some(spare) { first.returning.has(spare) }
}
