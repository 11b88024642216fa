// The lemmas behind the claim on what's still read.
part of still_read

// A reference that isn't dropped has the linker read its piece, if it reads the one that it's from.
proof fn reading_spreads(
  link: Reference,
  dropped: [Reference],
  leaving: [Text],
  firmware: Firmware,
) {
  require firmware.pulling.references.has(link)
    and not dropped.has(link)
    and is_library(link.to, firmware.own)
  require is_read(link.from, dropped, leaving, firmware)
  claim is_read(link.to, dropped, leaving, firmware)

  if needs_no_reference(link.from, leaving, firmware) {
    prove is_route_to(link.to, Route { path: [link] }.path, dropped, leaving, firmware)
  } else {
    prove every route: Route {
      if is_route_to(link.from, route.path, dropped, leaving, firmware) {
        is_route_to(link.to, Route { path: route.path + [link] }.path, dropped, leaving, firmware)
      }
    }
  }
}

// If each piece in `seen` needs a reference, and only the others have any, no route leads in.
proof fn no_route_leads_in(
  seen: Set<Text>,
  piece: Str,
  path: [Reference],
  dropped: [Reference],
  leaving: [Text],
  firmware: Firmware,
) {
  require every other in seen { not needs_no_reference(other, leaving, firmware) }
  require every link in firmware.pulling.references {
    if seen.has(link.to) and not dropped.has(link) { seen.has(link.from) }
  }

  require is_route_to(piece, path, dropped, leaving, firmware)
  claim not seen.has(piece)

  last = path.size - 1
  if last > 0 {
    no_route_leads_in(seen, path[last].from, path[..last], dropped, leaving, firmware)
  }
}

// If one list of the going pieces has a cause to be still read, so has any other list of them.
pub proof fn cause_is_shared(
  cause: Cause?,
  other_cause: Cause?,
  dropped: [Reference],
  leaving: [Text],
  other: [Text],
  firmware: Firmware,
) {
  require every piece: Text { leaving.has(piece) == other.has(piece) }
  require every piece in leaving { is_library(piece, firmware.own) }
  require is_right_cause(cause, dropped, leaving, firmware)
  require is_right_cause(other_cause, dropped, other, firmware)
  claim cause is none or other_cause is not none

  if cause is some(:reference(link)) { reading_spreads(link, dropped, other, firmware) }
}
