// What the firmware would lose if the application stopped using a library piece.
import ./copies { are_brought_back, brought_back }
import ./firmware { Firmware, Footprint }
import ./freeing { are_by_owner, freed_in, memory_freed, runs_by_owner, same_pieces_free_the_same }
import ./map { Memory, Reference, link_command }
import ./pieces { is_library, is_marked }
import ./runs { Run }
import ./spare_copies { SpareCopy }
import ./still_read {
  Cause, are_by_target, cause_is_shared, group_by_target, is_right_cause, why_still_read,
}
import ./trace { Route, Trace, is_path_to, no_chain_is_missed }

part proofs/savings

// Without some calls, nothing would lead to the pieces in `leaving`, and only they have the `freed`
// bytes. If the linker would still read one of them, `still_read` says why, and less may be freed.
// So it may if any copies are `returning` in place of their symbols. The map doesn't show the bytes
// of the going members that are `optimized`, so with any of those `freed` says nothing.
pub data Outcome {
  leaving: List<Text>,
  freed: Footprint,
  still_read: Cause?,
  returning: List<SpareCopy> = [],
  optimized: List<Text> = [],
}

// What can be said of the `freed` bytes.
pub type Certainty = promised | at_most | unknown

pub fn Outcome.certainty(self) -> Certainty {
  if not @optimized.is_empty() { return :unknown }
  if @still_read is none and @returning.is_empty() { :promised } else { :at_most }
}

pub fn Outcome.figure(self, memory: Memory) -> Int? {
  if @certainty() is :unknown { none } else { @freed.of(memory) }
}

// `dropped` has the application's calls to `piece`, and `outcome` is what happens without them.
pub data Saving { key piece: Text, dropped: List<Reference>, outcome: Outcome }

// The costliest come first, and those that have no figure last.
pub fn by_cost(savings: [Saving], memory: Memory) -> List<Saving> {
  savings.sorted_by(saving => -(saving.outcome.figure(memory) else -1))
}

// Whether `keeper` is the link command, or a library piece that's left in memory.
spec fn stays(keeper: Str, leaving: [Text], firmware: Firmware) -> Bool {
  charged = firmware.footprint(keeper)
  keeper == link_command
    or (is_library(keeper, firmware.own)
      and charged.flash + charged.ram > 0
      and not leaving.has(keeper))
}

// Whether `link` is one of the application's calls to the library piece `called`.
spec fn is_call_to(called: Str, link: Reference, own: Set<Text>) -> Bool {
  link.to == called
    and is_library(called, own)
    and not is_library(link.from, own)
    and link.from != link_command
}

spec fn is_call_to_any(called: [Text], link: Reference, own: Set<Text>) -> Bool {
  called.has(link.to) and is_call_to(link.to, link, own)
}

spec fn are_the_calls_to(
  called: Str,
  dropped: [Reference],
  references: [Reference],
  own: Set<Text>,
) -> Bool {
  dropped.size > 0 and dropped == references.filter(link => is_call_to(called, link, own))
}

// Whether `link` is still there once the calls to `called` and the pieces in `leaving` have gone.
spec fn survives(link: Reference, called: [Text], leaving: [Text], firmware: Firmware) -> Bool {
  stays(link.from, leaving, firmware)
    or (not is_library(link.from, firmware.own) and not called.has(link.to))
}

// No piece is said to go while something that stays needs it, directly or through others.
spec fn nothing_that_stays_needs(called: [Text], leaving: [Text], firmware: Firmware) -> Bool {
  every piece in leaving {
    every route: Route {
      if is_path_to(piece, route.path, firmware.kept.references, firmware.own) {
        not survives(route.path[0], called, leaving, firmware)
      }
    }
  }
}

// Whether `link` needs nothing else to keep it, once the calls to `called` have gone. Library
// pieces that only keep each other have no such reference.
spec fn stands_alone(link: Reference, called: [Text], firmware: Firmware) -> Bool {
  if not is_library(link.from, firmware.own) {
    return not is_call_to_any(called, link, firmware.own)
  }

  not firmware.kept.pulls.has(link.from) and firmware.footprint(link.from) != Footprint {}
}

spec fn shows_need(path: [Reference], piece: Str, called: [Text], firmware: Firmware) -> Bool {
  is_path_to(piece, path, firmware.kept.references, firmware.own)
    and stands_alone(path[0], called, firmware)
}

spec fn is_still_needed(piece: Str, called: [Text], firmware: Firmware) -> Bool {
  any route: Route { shows_need(route.path, piece, called, firmware) }
}

// Only a piece that a chain keeps now is said to go, and each is, unless it would still be needed.
spec fn all_the_rest_go(called: [Text], leaving: [Text], firmware: Firmware) -> Bool {
  (every piece in leaving { firmware.kept.pulls.has(piece) })
    and every piece, _ in firmware.kept.pulls {
      leaving.has(piece) or is_still_needed(piece, called, firmware)
    }
}

// Each piece goes once, and the bytes that are freed are those that no other piece has.
spec fn frees_their_bytes(outcome: Outcome, firmware: Firmware) -> Bool {
  outcome.leaving.all_distinct(piece => piece)
    and outcome.freed.flash == freed_in(firmware.usages, outcome.leaving, :flash)
    and outcome.freed.ram == freed_in(firmware.usages, outcome.leaving, :ram)
}

// The bytes are unknown just when an optimized member goes, and otherwise promised just when no
// piece is still read and no copy comes back.
spec fn is_as_sure_as_it_can_be(outcome: Outcome, firmware: Firmware) -> Bool {
  is_hidden = any piece in outcome.leaving { firmware.map.optimized_members.has(piece) }
  (outcome.certainty() is :unknown) == is_hidden
    and (outcome.certainty() is :promised)
      == (not is_hidden and outcome.still_read is none and outcome.returning.is_empty())
}

// Whether all the rest of `outcome` is right, given the pieces that it says would go.
spec fn is_outcome_of(dropped: [Reference], outcome: Outcome, firmware: Firmware) -> Bool {
  frees_their_bytes(outcome, firmware)
    and is_right_cause(outcome.still_read, dropped, outcome.leaving, firmware)
    and are_brought_back(outcome.returning, dropped, outcome.leaving, firmware)
    and is_as_sure_as_it_can_be(outcome, firmware)
}

// With this, an outcome need look only at its own pieces: at the references to them, and at their
// runs in each region.
data Index { incoming: Map<Text, List<Reference>>, owned: List<Map<Text, List<Run>>> }

spec fn is_index_of(index: Index, firmware: Firmware) -> Bool {
  are_by_target(index.incoming, firmware.pulling.references)
    and index.owned.size == firmware.usages.size
    and every i, usage in firmware.usages { are_by_owner(index.owned[i], usage.runs) }
}

fn index_of(firmware: Firmware) -> Index {
  claim is_index_of(result, firmware)

  Index {
    incoming: group_by_target(firmware.pulling.references),
    owned: firmware.usages.map(usage => runs_by_owner(usage.runs)),
  }
}

// What follows if the `leaving` pieces go with the `dropped` calls.
fn outcome_of(
  dropped: [Reference],
  take leaving: List<Text>,
  index: Index,
  firmware: Firmware,
) -> Outcome {
  proved require is_index_of(index, firmware) and leaving.all_distinct(piece => piece)
  proved require every piece in leaving { is_library(piece, firmware.own) }
  claim result.leaving == leaving and is_outcome_of(dropped, result, firmware)

  Outcome {
    freed: Footprint {
      flash: memory_freed(firmware.usages, index.owned, leaving, :flash),
      ram: memory_freed(firmware.usages, index.owned, leaving, :ram),
    },
    still_read: why_still_read(dropped, leaving, index.incoming, firmware),
    returning: brought_back(dropped, leaving, firmware),
    optimized: leaving.filter(piece => firmware.map.optimized_members.has(piece)),
    leaving,
  }
}

// There's a saving for each library piece that the application refers to directly.
pub fn savings_of(firmware: Firmware) -> List<Saving> {
  // No discarded piece makes a call, is called, or is among those that would go.
  spec discarded = firmware.map.discarded
  claim every saving in result {
    not discarded.has(saving.piece)
      and (every link in saving.dropped { not discarded.has(link.from) })
      and every piece in saving.outcome.leaving { not discarded.has(piece) }
  }

  // Nor is a discarded symbol called.
  claim every saving in result {
    every link in saving.dropped { not firmware.map.is_to_discarded_symbol(link) }
  }

  // Nobody is told to stop using their own code, or that it would go.
  claim every saving in result {
    not is_marked(saving.piece, firmware.own)
      and every piece in saving.outcome.leaving { not is_marked(piece, firmware.own) }
  }

  // Just the right pieces go, and free just their own bytes.
  claim every saving in result {
    nothing_that_stays_needs([saving.piece], saving.outcome.leaving, firmware)
  }

  claim every saving in result {
    all_the_rest_go([saving.piece], saving.outcome.leaving, firmware)
  }

  claim every saving in result { frees_their_bytes(saving.outcome, firmware) }

  // A saving names a cause just when the linker would still read a piece that goes.
  claim every saving in result {
    is_right_cause(saving.outcome.still_read, saving.dropped, saving.outcome.leaving, firmware)
  }

  // It lists just the copies that it would bring back.
  claim every saving in result {
    are_brought_back(saving.outcome.returning, saving.dropped, saving.outcome.leaving, firmware)
  }

  claim every saving in result { is_as_sure_as_it_can_be(saving.outcome, firmware) }

  // Every call that's kept has a saving, and just one, which lists all the calls to its piece.
  claim every link in firmware.kept.references {
    if is_call_to(link.to, link, firmware.own) {
      any saving in result { saving.piece == link.to }
    }
  }

  claim result.all_distinct(saving => saving.piece)
  claim every saving in result {
    are_the_calls_to(saving.piece, saving.dropped, firmware.kept.references, firmware.own)
  }

  going = leaving_by_call(firmware)
  by_piece = calls_by_piece(firmware.kept.references, firmware.own)
  index = index_of(firmware)
  var savings = List<Saving>()
  for piece, dropped in by_piece {
    invariant every saving in savings {
      not _rest.has(saving.piece) and is_true_of(saving, firmware)
    }

    invariant every called, _ in by_piece {
      _rest.has(called) or any saving in savings { saving.piece == called }
    }

    outcome = outcome_of(dropped, going.get(piece) else [], index, firmware)
    savings.push(Saving { piece, dropped, outcome })
  }

  prove every saving in savings { names_nothing_discarded(saving, firmware) } by {
    kept_code_is_not_discarded(saving, firmware)
  }

  savings
}

// What would happen without all the application's calls to the `called` pieces. It can be more than
// their savings add up to, since what several of them share goes with none of them alone.
pub fn total_of(called: [Text], firmware: Firmware) -> Outcome {
  // Just the right pieces go, and free just their own bytes, by the rules for one call's saving.
  claim nothing_that_stays_needs(called, result.leaving, firmware)
  claim all_the_rest_go(called, result.leaving, firmware)
  claim frees_their_bytes(result, firmware)

  spec dropped = firmware.kept.references.filter(link => is_call_to_any(called, link, firmware.own))
  claim is_right_cause(result.still_read, dropped, result.leaving, firmware)
  claim are_brought_back(result.returning, dropped, result.leaving, firmware)
  claim is_as_sure_as_it_can_be(result, firmware)

  // Nobody is told that their own code would go, or that code which was discarded would.
  claim every piece in result.leaving {
    is_library(piece, firmware.own) and not firmware.map.discarded.has(piece)
  }

  without_calls(calls_to(called, firmware), firmware)
}

fn calls_to(called: [Text], firmware: Firmware) -> List<Reference> {
  claim result
    == firmware.kept.references.filter(link => is_call_to_any(called, link, firmware.own))
  claim are_dropped(called, result, firmware)

  pieces = Set.of(called)
  firmware.kept.references.filter(
    link => link.is_library_call(firmware.own) and pieces.has(link.to)
  )
}

fn without_calls(dropped: [Reference], firmware: Firmware) -> Outcome {
  claim every called: List<Text> {
    if are_dropped(called, dropped, firmware) {
      are_those_that_go(called, result.leaving, firmware)
    }
  }

  claim is_outcome_of(dropped, result, firmware)

  dropped_set = Set.of(dropped)
  others = firmware.kept.references.filter(link => not dropped_set.has(link))
  without = Trace(others + anchors(firmware), firmware.own)
  leaving = firmware.kept.pulls.keys().filter(piece => not without.pulls.has(piece))
  prove every called: List<Text> {
    if are_dropped(called, dropped, firmware) { are_those_that_go(called, leaving, firmware) }
  } by {
    if are_dropped(called, dropped, firmware) {
      what_the_search_loses_goes(called, leaving, without, firmware)
    }
  }

  outcome_of(dropped, leaving, index_of(firmware), firmware)
}

// A total depends only on which calls are ticked.
pub proof fn total_ignores_order(first: [Text], second: [Text], firmware: Firmware) {
  require every piece: Text { first.has(piece) == second.has(piece) }
  claim total_of(first, firmware) == total_of(second, firmware)
}

// One call's total has the pieces and the bytes of its saving, and is just as certain.
pub proof fn one_total_is_the_saving(saving: Saving, firmware: Firmware) {
  require savings_of(firmware).has(saving)

  spec total = total_of([saving.piece], firmware)
  claim every piece: Text {
    total.leaving.has(piece) == saving.outcome.leaving.has(piece)
  }

  claim total.freed == saving.outcome.freed
  claim (total.still_read is none) == (saving.outcome.still_read is none)
  claim every spare: SpareCopy {
    total.returning.has(spare) == saving.outcome.returning.has(spare)
  }

  claim total.certainty() == saving.outcome.certainty()

  same_pieces_go([saving.piece], total.leaving, saving.outcome.leaving, firmware)
  same_pieces_free_the_same(firmware.usages, total.leaving, saving.outcome.leaving)
  prove saving.dropped
    == firmware.kept.references.filter(link => is_call_to_any([saving.piece], link, firmware.own))
  cause_is_shared(
    total.still_read, saving.outcome.still_read, saving.dropped, total.leaving,
    saving.outcome.leaving, firmware,
  )
  cause_is_shared(
    saving.outcome.still_read, total.still_read, saving.dropped, saving.outcome.leaving,
    total.leaving, firmware,
  )
  certainty_is_shared(total, saving.outcome, firmware)
}

// For each piece that's called, those that nothing would lead to without the application's calls to
// it. A piece can go only with the root of its chain, so one more search serves for all the calls.
// It has none of them, and takes a reference from under another root to be a request, since
// whatever makes it would stay.
fn leaving_by_call(firmware: Firmware) -> Map<Text, List<Text>> {
  claim every called: Text {
    are_those_that_go([called], result.get(called) else [], firmware)
  }

  held = Trace(firmware.kept.references + anchors(firmware), firmware.own)
  others = held.references.filter(link => not link.is_library_call(firmware.own))
  without = Trace(others.map(link => as_seen_by_root(link, held)), firmware.own)

  var leaving = Map<Text, List<Text>>()
  for piece, _ in firmware.kept.pulls {
    invariant every called: Text { (leaving.get(called) else []).all_distinct(it => it) }
    invariant every called: Text {
      every other: Text {
        (leaving.get(called) else []).has(other)
          == (firmware.kept.pulls.has(other)
            and not _rest.has(other)
            and held.pulls.get(other)?.root == called
            and not without.pulls.has(other))
      }
    }

    if held.pulls.get(piece) is some(pull) and not without.pulls.has(piece) {
      leaving.get_or_insert(pull.root, []).push(piece)
    }
  }

  prove are_the_searches(held, without, firmware)
  prove every called: Text {
    are_those_that_go([called], leaving.get(called) else [], firmware)
  } by {
    right_pieces_go(called, leaving.get(called) else [], held, without, firmware)
  }

  leaving
}

fn as_seen_by_root(link: Reference, held: Trace) -> Reference {
  if held.pulls.get(link.from) is some(pull) and held.pulls.get(link.to)?.root != pull.root {
    return Reference { ..link, from: link_command }
  }

  link
}

fn calls_by_piece(references: [Reference], own: Set<Text>) -> Map<Text, List<Reference>> {
  claim every link in references {
    if is_call_to(link.to, link, own) { result.has(link.to) }
  }

  claim every piece, dropped in result { are_the_calls_to(piece, dropped, references, own) }

  var calls = Map<Text, List<Reference>>()
  for at, link in references {
    invariant every piece: Text {
      (calls.get(piece) else []) == references[..at].filter(it => is_call_to(piece, it, own))
    }

    invariant every _, dropped in calls { dropped.size > 0 }

    if link.is_library_call(own) { calls.get_or_insert(link.to, []).push(link) }
  }

  calls
}

// A library piece that's charged bytes and has no kept chain is held by something that the map
// doesn't record. So it stays whichever call is dropped, just as if it were requested. These
// requests are made up, and are never shown.
fn anchors(firmware: Firmware) -> List<Reference> {
  claim every piece: Text {
    if firmware.is_unexplained(piece) and firmware.footprint(piece) != Footprint {} {
      any link in result { link.is_request() and link.to == piece }
    }
  }

  claim every link in result {
    link.is_request()
      and firmware.is_unexplained(link.to)
      and firmware.footprint(link.to) != Footprint {}
  }

  firmware.pieces.keys()
    .filter(piece => firmware.is_unexplained(piece) and firmware.footprint(piece) != Footprint {})
    .map(piece => Reference { from: link_command, to: piece, symbol: "" })
}
