// Whether the linker would still read a piece that's said to go. Such a piece goes only with
// --gc-sections, and only if the script keeps none of it, and no map shows either.
import ./firmware { Firmware, Footprint }
import ./map { Reference }
import ./pieces { is_library }
import ./trace { Route, is_path_to }

part proofs/still_read

// A going piece that --whole-archive included, or a reference to one from outside them.
pub type Cause = whole_archive(piece: Text) | reference(Reference)

// Whether it's the application's, the link command, a --whole-archive member, or stays in memory.
spec fn needs_no_reference(piece: Str, leaving: [Text], firmware: Firmware) -> Bool {
  not is_library(piece, firmware.own)
    or firmware.map.whole_members.has(piece)
    or (firmware.footprint(piece) != Footprint {} and not leaving.has(piece))
}

// Any of `pulling` can make the linker read a piece, apart from the `dropped` calls.
spec fn is_route_to(
  piece: Str,
  path: [Reference],
  dropped: [Reference],
  leaving: [Text],
  firmware: Firmware,
) -> Bool {
  is_path_to(piece, path, firmware.pulling.references, firmware.own)
    and (every link in path { not dropped.has(link) })
    and needs_no_reference(path[0].from, leaving, firmware)
}

spec fn is_read(piece: Str, dropped: [Reference], leaving: [Text], firmware: Firmware) -> Bool {
  needs_no_reference(piece, leaving, firmware)
    or any route: Route { is_route_to(piece, route.path, dropped, leaving, firmware) }
}

// Whether it's a reference to a going piece from outside them, and isn't dropped.
spec fn is_entry(
  link: Reference,
  dropped: [Reference],
  leaving: [Text],
  firmware: Firmware,
) -> Bool {
  firmware.pulling.references.has(link)
    and not dropped.has(link)
    and leaving.has(link.to)
    and not leaving.has(link.from)
}

// There's a cause just when a going piece is still read, and it's a true one.
pub spec fn is_right_cause(
  cause: Cause?,
  dropped: [Reference],
  leaving: [Text],
  firmware: Firmware,
) -> Bool {
  match cause {
    none => every piece in leaving { not is_read(piece, dropped, leaving, firmware) }
    some(:whole_archive(piece)) => leaving.has(piece) and firmware.map.whole_members.has(piece)
    some(:reference(link)) =>
      is_entry(link, dropped, leaving, firmware) and is_read(link.from, dropped, leaving, firmware)
  }
}

pub spec fn are_by_target(groups: Map<Text, List<Reference>>, references: [Reference]) -> Bool {
  (every link in references { groups.get(link.to) is some(links) and links.has(link) })
    and every to, links in groups {
      every link in links { link.to == to and references.has(link) }
    }
}

pub fn group_by_target(references: [Reference]) -> Map<Text, List<Reference>> {
  claim are_by_target(result, references)

  var groups = Map<Text, List<Reference>>()
  for link in references { groups.get_or_insert(link.to, []).push(link) }
  groups
}

// If the linker reads `piece`, it comes to `entry`, which is a reference to a going piece.
data Lead { piece: Text, entry: Reference }

// The search goes backward from the going pieces, and so seldom looks at much of the map.
pub fn why_still_read(
  dropped: [Reference],
  leaving: [Text],
  incoming: Map<Text, List<Reference>>,
  firmware: Firmware,
) -> Cause? {
  proved require are_by_target(incoming, firmware.pulling.references)
  proved require every piece in leaving { is_library(piece, firmware.own) }
  claim is_right_cause(result, dropped, leaving, firmware)

  if leaving.first_where(it => firmware.map.whole_members.has(it)) is some(piece) {
    return :whole_archive(piece)
  }

  dropped_set = Set.of(dropped)
  var seen = Set.of(leaving), next = 0
  var leads = links_to(leaving, incoming, dropped_set)
    .filter(link => not seen.has(link.from))
    .map(link => Lead { piece: link.from, entry: link })
  while next < leads.size {
    invariant every lead in leads {
      is_entry(lead.entry, dropped, leaving, firmware)
        and if is_read(lead.piece, dropped, leaving, firmware) {
          is_read(lead.entry.from, dropped, leaving, firmware)
        }
    }

    invariant every piece in leaving { seen.has(piece) }
    invariant every piece in seen { not needs_no_reference(piece, leaving, firmware) }

    // Whatever refers to a piece that's been seen has a lead, so it's seen too when they run out.
    invariant every i in 0..next { seen.has(leads[i].piece) }
    invariant every link in firmware.pulling.references {
      if seen.has(link.to) and not dropped.has(link) {
        seen.has(link.from) or any lead in leads { lead.piece == link.from }
      }
    }

    Lead { piece, entry } = copy leads[next]
    next += 1
    if seen.has(piece) { continue }
    if not is_library(piece, firmware.own)
        or firmware.map.whole_members.has(piece)
        or firmware.footprint(piece) != Footprint {} {
      return :reference(entry)
    }

    seen.add(piece)
    links = links_to([copy piece], incoming, dropped_set)
    prove every link in links {
      if is_read(link.from, dropped, leaving, firmware) {
        is_read(piece, dropped, leaving, firmware)
      }
    } by {
      if is_read(link.from, dropped, leaving, firmware) {
        reading_spreads(link, dropped, leaving, firmware)
      }
    }

    leads += links.map(link => Lead { piece: link.from, entry })
  }

  prove every piece in leaving {
    every route: Route {
      not is_route_to(piece, route.path, dropped, leaving, firmware)
    }
  } by {
    if is_route_to(piece, route.path, dropped, leaving, firmware) {
      no_route_leads_in(seen, piece, route.path, dropped, leaving, firmware)
    }
  }

  none
}

// The references to any of the pieces, apart from those that are dropped.
fn links_to(
  pieces: [Text],
  incoming: Map<Text, List<Reference>>,
  dropped: Set<Reference>,
) -> List<Reference> {
  claim every link: Reference {
    result.has(link)
      == (not dropped.has(link) and any piece in pieces { (incoming.get(piece) else []).has(link) })
  }

  var found = List<Reference>()
  for piece in pieces {
    if incoming.get(piece) is some(links) { found += links.filter(link => not dropped.has(link)) }
  }

  found
}
