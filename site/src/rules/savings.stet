// What the firmware would lose if the application stopped using a library piece.
import ./firmware { Firmware, Footprint }
import ./map { Reference }
import ./pieces { is_library }
import ./trace { Trace }

// `uses` are the application's own references to `piece`. Without them, nothing would lead to the
// pieces in `leaving`, which take `freed` between them.
pub data Saving { key piece: Text, uses: List<Reference>, leaving: List<Text>, freed: Footprint }

// There's a saving for each library piece that the application refers to directly.
pub fn savings_of(firmware: Firmware) -> List<Saving> {
  links = firmware.map.references.filter(link => is_library(link.to))
  var uses_by_piece = Map<Text, List<Reference>>()
  for link in links {
    if not is_library(link.from) { uses_by_piece.get_or_insert(link.to, []).push(link) }
  }

  uses_by_piece.map((piece, uses) => {
    without = Trace(links.filter(link => link.to != piece or is_library(link.from)))
    leaving = firmware.trace.pulls.keys().filter(other => not without.pulls.has(other))
    Saving { piece, uses, freed: firmware.total_footprint(leaving), leaving }
  })
}
