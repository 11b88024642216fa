// What the firmware would lose if the application stopped using a library piece.
import ./firmware { Firmware, Footprint }
import ./map { Reference, link_command }
import ./pieces { is_library }
import ./trace { Trace, is_path_to }

// `uses` are the application's own references to `piece`. Without them, nothing would lead to the
// pieces in `leaving`, which take `freed` between them.
pub data Saving { key piece: Text, uses: List<Reference>, leaving: List<Text>, freed: Footprint }

// Whether `keeper` is the link command, or a library piece that's left in memory.
spec fn stays(keeper: Str, leaving: [Text], firmware: Firmware) -> Bool {
  charged = firmware.footprint(keeper)
  keeper == link_command
    or (is_library(keeper) and charged.flash + charged.ram > 0 and not leaving.has(keeper))
}

// There's a saving for each library piece that the application refers to directly.
pub fn savings_of(firmware: Firmware) -> List<Saving> {
  // No discarded piece makes a call, is called, or is among those that would go.
  spec discarded = firmware.map.discarded
  claim every saving in result {
    not discarded.has(saving.piece)
      and (every link in saving.uses { not discarded.has(link.from) })
      and every piece in saving.leaving { not discarded.has(piece) }
  }

  // No piece is said to go while something that stays needs it, directly or through others.
  claim every saving in result {
    every piece in saving.leaving {
      every path: List<Reference> {
        if is_path_to(piece, path, firmware.kept.references) {
          not stays(path[0].from, saving.leaving, firmware)
        }
      }
    }
  }

  prove every piece, _ in firmware.kept.pulls { not discarded.has(piece) }
  links = firmware.kept.references.filter(link => is_library(link.to))
  var uses_by_piece = Map<Text, List<Reference>>()
  for link in links {
    invariant every piece, uses in uses_by_piece {
      not discarded.has(piece) and every use in uses { not discarded.has(use.from) }
    }

    if link.is_library_call() { uses_by_piece.get_or_insert(link.to, []).push(link) }
  }

  uses_by_piece.map((piece, uses) => {
    without = Trace(links.filter(link => link.to != piece or not link.is_library_call()))
    leaving = firmware.kept.pulls.keys().filter(other => not without.pulls.has(other))
    prove every other in leaving { not discarded.has(other) }
    Saving { piece, uses, freed: firmware.total_footprint(leaving), leaving }
  })
}
