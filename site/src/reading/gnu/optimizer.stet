// With link-time optimization, ld knows a piece by a stand-in. A member's stand-in lacks the
// archive's name, and the piece's bytes are in the optimizer's temporary files.
import ../../rules/map { Reference }
import ../../rules/pieces { is_member, short_name }
import ./listing { Input, Line, Output }
import ./references { piece_named }

// GCC's names for them, and then LLVM's.
fn is_optimizer_file(piece: Str) -> Bool {
  piece.ends_with("ltrans.o") or piece.ends_with(".lto.o") or piece.contains("lto-llvm-")
}

// The pieces that have any section, even an empty or a discarded one. An optimized piece has none.
pub fn pieces_with_sections(listed: [Output], discarded: [Input]) -> Set<Text> {
  var pieces = Set.of(discarded.filter_map(input => input.piece))
  for output in listed {
    for input in output.inputs {
      if input.piece is some(piece) { pieces.add(piece) }
    }
  }

  pieces
}

// Those of the `included` members that were built for it. Only a cross reference table is sure to
// name their stand-ins.
pub fn find_optimized(
  included: [Text],
  with_sections: Set<Text>,
  cross_references: [Line],
) -> Set<Text> {
  stand_ins = Set.of(cross_references.filter(line => line.has_stand_in).map(piece_named))
  is_implied = cross_references.is_empty() and with_sections.keys().any(it => is_optimizer_file(it))
  Set.of(
    included
      .filter(piece => is_member(piece) and not with_sections.has(piece))
      .filter(piece => is_implied or stand_ins.has(piece) or stand_ins.has(short_name(piece)))
  )
}

// Gives each stand-in's references to the `members` of that name, and marks those that an
// optimizer's file repeats. `chapters` has all the map's lines.
pub fn credit_members(
  edit references: List<Reference>,
  members: Set<Text>,
  with_sections: Set<Text>,
  chapters: [List<Line>],
) {
  if members.is_empty() { return }
  var named = Map<Text, List<Text>>(), stand_in_lines = Set<Int>()
  for member in members { named.get_or_insert(short_name(member), []).push(member) }
  for lines in chapters {
    for line in lines {
      if line.has_stand_in { stand_in_lines.add(line.number) }

      // An optimized loose file of that name has just the same stand-in, and keeps its references.
      if line.text.strip_prefix("LOAD ") is some(file) and not with_sections.has(file) {
        _ = named.swap_remove(file)
      }
    }
  }

  made = Set.of(references.filter(it => is_optimizer_file(it.from)).map(it => (it.to, it.symbol)))
  references = references.flat_map(link => {
    credited = if stand_in_lines.has(link.line) { named.get(link.from) } else { none }
    (credited else [copy link.from]).map(from => Reference {
      ..link,
      from,
      is_repeated: members.has(from) and made.has((link.to, link.symbol)),
    })
  })
}
