// Marking an archive has to give the answers that naming its members as loose files does. The same
// random maps check the totals.
import ./findings { findings_of }
import ./rules/firmware { Firmware }
import ./rules/map { MapFile, Part, Place, Reference, Region, Section, link_command }
import ./rules/savings { savings_of, total_of }
import ./rules/spare_copies { SpareCopy }

// Two pieces are in each archive, and the last two are in none.
const archives: List<Text> = ["a/lib.a", "b/lib.a", "lib.a", "lib (2)/c.a"]

type Archive = Int where 0 <= it < 4
type Piece = Int where 0 <= it < 10

data Program {
  calls: List<(Piece, Piece)>,
  requests: List<Piece>,
  empty: Set<Piece>,
  discarded: Piece?,
  discarded_symbol: Piece?,
  whole_member: Piece?,
  copies: List<(Piece, Piece)>,
}

fn name_of(piece: Int, loose: Set<Text>) -> Text {
  archive = archives.get(piece / 2) else return "{piece}.o"
  if loose.has(archive) { "{archive}/{piece}.o" } else { "{archive}({piece}.o)" }
}

// Piece n takes 2^n bytes. Few drawn programs have a long chain, so each is given one.
fn map_of(program: Program, loose: Set<Text>) -> MapFile {
  var map = MapFile { regions: [Region { name: "ROM", memory: :flash, origin: 0, size: 900 }] }
  var parts = List<Part>()
  for piece in 0..10 {
    name = name_of(piece, loose)
    if program.discarded_symbol == piece { map.discarded_symbols.add((name, "f")) }
    if program.whole_member == piece { map.whole_members.add(name) }
    if program.discarded == piece {
      map.discarded.add(name)
    } else if not program.empty.has(piece) {
      parts.push(Part { offset: 1 << piece, size: 1 << piece, piece: name })
    }
  }

  for (holder, replacer) in program.copies {
    (piece, replaced_by) = (name_of(holder, loose), name_of(replacer, loose))
    map.spare_copies.add(SpareCopy { piece, symbol: "f", replaced_by }, :recorded)
  }

  map.sections = [Section { name: ".text", home: Place { region: "ROM", address: 0 }, parts }]
  chain: List<(Piece, Piece)> = [(8, 0), (0, 2), (2, 4), (4, 6)]
  map.references = (program.calls + chain).map(((from, to)) => Reference {
    from: name_of(from, loose),
    to: name_of(to, loose),
    symbol: "f",
  })

  map.references += program.requests.map(to => Reference {
    from: link_command,
    to: name_of(to, loose),
    symbol: "g",
  })

  map
}

// The chains, savings and findings, with each piece called by its number.
fn answers(firmware: Firmware, loose: Set<Text>) -> List<Text> {
  var lines = List<Text>()
  for piece in 0..10 {
    chain = firmware.chain_to(name_of(piece, loose)) else continue
    lines.push("{piece} has the chain {chain.map(described).join(", ")}")
  }

  for saving in savings_of(firmware) {
    cause: Text = match saving.outcome.still_read {
      some(:whole_archive(piece)) => piece
      some(:reference(link)) => described(link)
      none => ""
    }

    lines.push(
      "{saving.dropped.map(described).join(", ")} keep {saving.outcome.leaving.join(", ")}"
    )
    lines.push("{saving.piece} frees {saving.outcome.freed.flash}, but for {cause}")
    lines += saving.outcome.returning.map(it => "{it.piece} has {it.replaced_by}'s copy back")
  }

  lines += findings_of(firmware).map(finding => finding.text)
  for edit line in lines {
    for piece in 0..10 { line = line.replace(name_of(piece, loose), "{piece}.o") }
  }

  lines
}

fn described(link: Reference) -> Text { "{link.from} -> {link.to} {link.symbol}" }

test "a marked archive's members are like loose files, whatever was marked before" (
  program: Program,
  before: Set<Archive>,
  marked: Set<Archive>,
) {
  own = Set.of(marked.keys().map(it => archives[it]))
  expected = answers(Firmware(map_of(program, own)), own)
  expect answers(Firmware(map_of(program, Set()), own: own), Set()) == expected

  var firmware =
    Firmware(map_of(program, Set()), own: Set.of(before.keys().map(it => archives[it])))
  firmware.set_own(own)
  expect answers(firmware, Set()) == expected
  expect firmware.pieces.keys() == Firmware(map_of(program, Set())).pieces.keys()
}

test "one call's total is its saving, down to the warning, and no total depends on the order" (
  program: Program,
  marked: Set<Archive>,
  ticked: List<Piece>,
) {
  own = Set.of(marked.keys().map(it => archives[it]))
  firmware = Firmware(map_of(program, Set()), own: own)
  for saving in savings_of(firmware) {
    expect total_of([copy saving.piece], firmware) == saving.outcome
  }

  called = ticked.map(piece => name_of(piece, Set()))
  expect total_of(called, firmware) == total_of(Set.of(called).keys().sorted(), firmware)
}
