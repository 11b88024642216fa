// Reads the map that GNU ld writes with -Map.
import ../../rules/map { MapFile, Reference, Region }
import ../problem { Problem }
import ./assertions { failed_assertions }
import ./copies { find_spare_copies }
import ./listing { Line, read_discarded, read_outputs }
import ./memory { wholly_discarded }
import ./optimizer { find_optimized }
import ./references { find_definitions, read_cross_references, read_inclusions }
import ./regions { read_regions }
import ./sections { Layout, read_layout }

table Chapter      | heading: Str {
  inclusions       | "Archive member included"
  shared_libraries | "As-needed library included"
  common_symbols   | "Allocating common symbols"
  properties       | "Merging program properties"
  discarded        | "Discarded input sections"
  regions          | "Memory Configuration"
  listing          | "Linker script and memory map"
  cross_references | "Cross Reference Table"
}

// With link-time optimization, ld knows a piece by a stand-in, and writes this after its name.
const plugin_mark = " (symbol from plugin)"

pub fn is_gnu_map(text: Str) -> Bool {
  text.lines().any(line => line.starts_with(Chapter.regions.heading))
}

pub fn read_gnu_map(text: Str) -> MapFile {
  chapters = split_chapters(text)
  listing = chapters[Int(Chapter.listing)]
  cross_references = chapters[Int(Chapter.cross_references)]
  declared = read_regions(chapters[Int(Chapter.regions)])
  refuse_if_incomplete(declared, listing)
  outputs = read_outputs(listing)
  discarded = read_discarded(chapters[Int(Chapter.discarded)])
  inclusions = read_inclusions(chapters[Int(Chapter.inclusions)])

  first_mentions = inclusions.filter(it => not it.is_whole_archive())
  definitions = find_definitions(outputs, discarded, first_mentions)
  mentions = first_mentions + read_cross_references(cross_references, definitions)
  optimized = find_optimized(inclusions, outputs, discarded, listing, cross_references)
  references = each_once(optimized.credit(mentions))

  Layout { regions, sections, symbols, remarks, guesses } = take read_layout(outputs, declared)
  MapFile {
    regions,
    sections,
    symbols,
    has_only_first_references: cross_references.is_empty(),
    discarded: wholly_discarded(discarded, outputs),
    discarded_symbols: Set.of(
      definitions.filter(it => it.is_discarded).map(it => (it.piece, it.symbol))
    ),
    spare_copies: find_spare_copies(
      outputs,
      discarded,
      references,
      not cross_references.is_empty(),
    ),
    references,
    whole_members: Set.of(inclusions.filter(it => it.is_whole_archive()).map(it => it.to)),
    optimized_members: optimized.members,
    remarks,
    guesses,
    failed_assertions: failed_assertions(listing),
  }
}

fn refuse_if_incomplete(regions: [Region], listing: [Line]) {
  if regions.is_empty() {
    fail Problem { line: none, message: "Its linker script has no MEMORY regions." }
  }

  if not listing.any(line => line.text.starts_with("OUTPUT(")) {
    fail Problem { line: none, message: "It ends before its list of sections does." }
  }
}

// The lines of each chapter, in the order of `Chapter.all`.
fn split_chapters(text: Str) -> List<List<Line>> {
  var chapters = Chapter.all.map(_ => List<Line>()), current: Chapter? = none
  for i, line in text.lines() {
    if Chapter.all.first_where(it => line.starts_with(it.heading)) is some(next) {
      current = next
    } else if current is some(chapter) and not line.is_blank() {
      // A stand-in's sections are dropped whether or not the piece's code is kept.
      has_stand_in = line.contains(plugin_mark)
      if chapter is :discarded and has_stand_in { continue }
      stripped = line.replace(plugin_mark, "")
      chapters[Int(chapter)].push(Line { number: i + 1, text: stripped, has_stand_in })
    }
  }

  chapters
}

// A reference that pulled a member in is in both of the map's lists.
fn each_once(references: [Reference]) -> List<Reference> {
  Map.of(references, link => ((link.from, link.to, link.symbol), link)).values()
}
