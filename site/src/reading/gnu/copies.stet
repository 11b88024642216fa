// Finds the copies of symbols that GNU ld discarded, and whose were kept in their place.
import ../../rules/map { CopyUse, MapFile }
import ./listing { Input, Output }
import ./references { discarded_definitions }

// A discarded section is a copy if it's named after a symbol that another piece places.
pub fn add_spare_copies(edit map: MapFile, listed: [Output], discarded: [Input]) {
  var holders = Map<Text, List<Text>>()
  for definition in discarded.filter(it => it.size > 0).flat_map(discarded_definitions) {
    holders.get_or_insert(definition.symbol, []).push(definition.piece)
  }

  // A static function may have that name too. The cross reference table tells them apart only in a
  // piece that was read before the owner, since ld leaves a later weak definition out of it.
  uses = Set.of(map.references.map(link => (link.from, link.symbol)))
  order = Map.of(discarded, input => (input.piece, input.line))
  for output in listed {
    for input in output.inputs {
      owner = input.piece else continue
      for (name, symbol) in section_endings(input) {
        for piece in holders.get(name) else [] {
          use: CopyUse = if uses.has((piece, symbol)) { :recorded } else { :unrecorded }
          is_static = use is :unrecorded
            and not map.has_only_first_references
            and (order.get(piece) else 0) < (order.get(owner) else 0)
          if piece == owner or is_static { continue }
          map.spare_copies.get_or_insert(owner, Map())[(piece, symbol)] = use
        }
      }
    }
  }
}

// Each of the input's symbols, after the name that a copy's section would end with. C++ has only
// the section's name in its mangled form.
fn section_endings(input: Input) -> List<(Text, Text)> {
  mangled = input.name.cut_text("._Z").1
  input.labels.map(label => {
    ending: Text = if mangled is some(rest) { "_Z{rest}" } else { label.name }
    (ending, label.name)
  })
}
