// With link-time optimization, ld knows a piece by a stand-in. A member's stand-in lacks the
// archive's name, and the piece's bytes are in the optimizer's temporary files.
import ../../rules/map { Reference }
import ../../rules/pieces { is_member, short_name }
import ./listing { Input, Line, Output, loaded_files }
import ./references { Mention, piece_named }

// GCC's names for them, and then LLVM's.
fn is_optimizer_file(piece: Str) -> Bool {
  piece.ends_with("ltrans.o") or piece.ends_with(".lto.o") or piece.contains("lto-llvm-")
}

// The pieces that have any section, even an empty or a discarded one. An optimized piece has none.
fn pieces_with_sections(listed: [Output], discarded: [Input]) -> Set<Text> {
  var pieces = Set.of(discarded.filter_map(input => input.piece))
  for output in listed {
    for input in output.inputs {
      if input.piece is some(piece) { pieces.add(piece) }
    }
  }

  pieces
}

// The `members` that were built for it, and those that each stand-in's name may mean.
pub data Optimized { members: Set<Text>, by_stand_in: Map<Text, List<Text>> }

pub fn find_optimized(
  inclusions: [Mention],
  listed: [Output],
  discarded: [Input],
  listing: [Line],
  cross_references: [Line],
) -> Optimized {
  with_sections = pieces_with_sections(listed, discarded)
  members = optimized_members(inclusions.map(it => it.to), with_sections, cross_references)
  var by_stand_in = Map<Text, List<Text>>()
  for member in members {
    by_stand_in.get_or_insert(short_name(member), []).push(member)
  }

  // An optimized loose file of that name has just the same stand-in, and keeps its references.
  if not members.is_empty() {
    for file in loaded_files(listing) {
      if not with_sections.has(file) { _ = by_stand_in.swap_remove(file) }
    }
  }

  Optimized { members, by_stand_in }
}

// Only a cross reference table is sure to name their stand-ins.
fn optimized_members(
  included: [Text],
  with_sections: Set<Text>,
  cross_references: [Line],
) -> Set<Text> {
  stand_ins = Set.of(cross_references.filter(line => line.has_stand_in).map(piece_named))
  is_implied = cross_references.is_empty() and with_sections.keys().any(it => is_optimizer_file(it))
  Set.of(
    included
      .filter(piece => is_member(piece) and not with_sections.has(piece))
      .filter(piece => is_implied or stand_ins.has(piece) or stand_ins.has(short_name(piece)))
  )
}

// Returns the references, with each stand-in's credited to the members of that name.
pub fn Optimized.credit(self, mentions: [Mention]) -> List<Reference> {
  if @members.is_empty() { return mentions.map(it => it.reference_from(it.from)) }
  made = Set.of(mentions.filter(it => is_optimizer_file(it.from)).map(it => (it.to, it.symbol)))
  mentions.flat_map(mention => @pieces_meant(mention).map(from => Reference {
    ..mention.reference_from(from),
    is_also_from_optimizer: @members.has(from) and made.has((mention.to, mention.symbol)),
  }))
}

fn Optimized.pieces_meant(self, mention: Mention) -> List<Text> {
  if mention.is_from_stand_in and @by_stand_in.get(mention.from) is some(members) { return members }
  [mention.from]
}
