// Reads the map that GNU ld writes with -Map.
import ../../rules/map { MapFile, Reference }
import ../problem { Problem }
import ./assertions { failed_assertions }
import ./copies { find_spare_copies }
import ./listing { Line, read_discarded, read_outputs }
import ./memory { wholly_discarded }
import ./optimizer { credit_members, find_optimized, pieces_with_sections }
import ./references { find_definitions, read_cross_references, read_inclusions, whole_archive }
import ./regions { read_regions }
import ./sections { Layout, read_layout }

table Chapter      | heading: Str {
  inclusions       | "Archive member included"
  shared_libraries | "As-needed library included"
  common_symbols   | "Allocating common symbols"
  properties       | "Merging program properties"
  discarded        | "Discarded input sections"
  regions          | "Memory Configuration"
  listing          | "Linker script and memory map"
  cross_references | "Cross Reference Table"
}

// With link-time optimization, ld knows a piece by a stand-in, and writes this after its name.
const plugin_mark = " (symbol from plugin)"

pub fn is_gnu_map(text: Str) -> Bool {
  text.lines().any(line => line.starts_with(Chapter.regions.heading))
}

pub fn read_gnu_map(text: Str) -> MapFile {
  chapters = split_chapters(text)
  declared = read_regions(chapters[Int(Chapter.regions)])
  if declared.is_empty() {
    fail Problem { line: none, message: "Its linker script has no MEMORY regions." }
  }

  listing = chapters[Int(Chapter.listing)]
  if not listing.any(line => line.text.starts_with("OUTPUT(")) {
    fail Problem { line: none, message: "It ends before its list of sections does." }
  }

  outputs = read_outputs(listing)
  Layout { regions, sections, symbols, remarks, guesses } = take read_layout(outputs, declared)
  var map = MapFile { regions, sections, symbols, remarks, guesses }
  map.failed_assertions = failed_assertions(listing)
  discarded = read_discarded(chapters[Int(Chapter.discarded)])
  map.discarded = wholly_discarded(discarded, outputs)

  entries = read_inclusions(chapters[Int(Chapter.inclusions)])
  map.whole_members = Set.of(entries.filter(it => it.symbol == whole_archive).map(it => it.to))
  inclusions = entries.filter(it => it.symbol != whole_archive)
  definitions = find_definitions(outputs, discarded, inclusions)
  map.discarded_symbols =
    Set.of(definitions.filter(it => it.is_discarded).map(it => (it.piece, it.symbol)))
  cross_references = chapters[Int(Chapter.cross_references)]
  with_sections = pieces_with_sections(outputs, discarded)
  map.optimized_members = find_optimized(entries.map(it => it.to), with_sections, cross_references)
  var references = inclusions + read_cross_references(cross_references, definitions)
  credit_members(edit references, map.optimized_members, with_sections, chapters)
  map.references = without_repeats(references)
  map.has_only_first_references = cross_references.is_empty()
  map.spare_copies =
    find_spare_copies(outputs, discarded, map.references, not cross_references.is_empty())
  map
}

// The lines of each chapter, in the order of `Chapter.all`.
fn split_chapters(text: Str) -> List<List<Line>> {
  var chapters = Chapter.all.map(_ => List<Line>()), current: Chapter? = none
  for i, line in text.lines() {
    if Chapter.all.first_where(it => line.starts_with(it.heading)) is some(next) {
      current = next
    } else if current is some(chapter) and not line.is_blank() {
      // A stand-in's sections are dropped whether or not the piece's code is kept.
      has_stand_in = line.contains(plugin_mark)
      if chapter is :discarded and has_stand_in { continue }
      stripped = line.replace(plugin_mark, "")
      chapters[Int(chapter)].push(Line { number: i + 1, text: stripped, has_stand_in })
    }
  }

  chapters
}

fn without_repeats(references: [Reference]) -> List<Reference> {
  Map.of(references, link => ((link.from, link.to, link.symbol), link)).values()
}
