// Finds the copies of symbols that GNU ld discarded, and whose were kept in their place.
import ../../rules/map { Reference }
import ../../rules/spare_copies { CopyUse, SpareCopies, SpareCopy }
import ./listing { Input, Output }
import ./references { discarded_definitions }

// A discarded section is a copy if it's named after a symbol that another piece places.
pub fn find_spare_copies(
  listed: [Output],
  discarded: [Input],
  references: [Reference],
  has_cross_references: Bool,
) -> SpareCopies {
  var holders = Map<Text, List<Text>>()
  for definition in discarded.filter(it => it.size > 0).flat_map(discarded_definitions) {
    holders.get_or_insert(definition.symbol, []).push(definition.piece)
  }

  // A static function may have that name too. The cross reference table tells them apart only in a
  // piece that was read before the one that places it, since ld leaves out a later weak definition.
  uses = Set.of(references.map(link => (link.from, link.symbol)))
  order = Map.of(discarded, input => (input.piece, input.line))
  var copies = SpareCopies()
  for output in listed {
    for input in output.inputs {
      replaced_by = input.piece else continue
      for (name, symbol) in section_endings(input) {
        for piece in holders.get(name) else [] {
          use: CopyUse = if uses.has((piece, symbol)) { :recorded } else { :unrecorded }
          is_static = use is :unrecorded
            and has_cross_references
            and (order.get(piece) else 0) < (order.get(replaced_by) else 0)
          if piece == replaced_by or is_static { continue }
          copies.add(SpareCopy { piece, symbol, replaced_by }, use)
        }
      }
    }
  }

  copies
}

// Each of the input's symbols, after the name that a copy's section would end with. C++ has only
// the section's name in its mangled form.
fn section_endings(input: Input) -> List<(Text, Text)> {
  mangled = input.name.cut_text("._Z").1
  input.labels.map(label => {
    ending: Text = if mangled is some(rest) { "_Z{rest}" } else { label.name }
    (ending, label.name)
  })
}
