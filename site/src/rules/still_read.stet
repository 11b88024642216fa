// Whether the linker would still read a piece that's said to go. Such a piece goes only with
// --gc-sections, and only if the script keeps none of it, and no map shows either.
import ./firmware { Firmware, Footprint }
import ./map { Reference }
import ./pieces { is_library }
import ./trace { is_path_to }

// A going piece that --whole-archive included, or a reference to one from outside them.
pub type Cause = whole_archive(piece: Text) | reference(Reference)

// Whether it's the application's, the link command, a --whole-archive member, or stays in memory.
spec fn needs_no_reference(piece: Str, leaving: [Text], firmware: Firmware) -> Bool {
  not is_library(piece)
    or firmware.map.whole_members.has(piece)
    or (firmware.footprint(piece) != Footprint {} and not leaving.has(piece))
}

// Any recorded reference can make the linker read a piece, apart from the `dropped` calls.
spec fn is_read(piece: Str, dropped: [Reference], leaving: [Text], firmware: Firmware) -> Bool {
  needs_no_reference(piece, leaving, firmware) or any path: List<Reference> {
    is_path_to(piece, path, firmware.map.references)
      and (every link in path { not dropped.has(link) })
      and needs_no_reference(path[0].from, leaving, firmware)
  }
}

// There's a cause just when a going piece is still read, and it's a true one.
pub spec fn is_right_cause(
  cause: Cause?,
  dropped: [Reference],
  leaving: [Text],
  firmware: Firmware,
) -> Bool {
  match cause {
    none => every piece in leaving { not is_read(piece, dropped, leaving, firmware) }
    some(:whole_archive(piece)) => leaving.has(piece) and firmware.map.whole_members.has(piece)
    some(:reference(link)) => firmware.map.references.has(link)
      and not dropped.has(link)
      and leaving.has(link.to)
      and not leaving.has(link.from)
      and is_read(link.from, dropped, leaving, firmware)
  }
}
