// A toy linker, which says what --gc-sections really keeps, and writes its map as GNU ld does.
import ../../rules/firmware { Firmware }
import ../../rules/savings { savings_of }
import ./reader { read_gnu_map }

// Function n takes 2^n bytes, so a total tells just which functions it counts. The program starts
// at function 0. Each piece has two functions, and pieces 0 to 2 are the application.
const piece_count = 7

type Function = Int where 0 <= it < 2 * piece_count
type FirstFunction = Int where 0 <= it < piece_count
data Call { from: Function, to: Function }

fn piece_of(function: Int) -> Int { function % piece_count }

fn is_application(piece: Int) -> Bool { piece <= 2 }

fn name_of(piece: Int) -> Text {
  if is_application(piece) { "{piece}.o" } else { "lib.a({piece}.o)" }
}

fn kept_functions(calls: [Call]) -> List<Int> {
  var kept: List<Int> = [0]
  while calls.first_where(it => kept.has(it.from) and not kept.has(it.to)) is some(call) {
    kept.push(call.to)
  }

  kept.sorted()
}

fn flash_used(calls: [Call]) -> Int { kept_functions(calls).sum(function => 1 << function) }

fn map_of(calls: [Call]) -> Text {
  var loaded: List<Int> = [0, 1, 2], inclusions = ""
  while calls.first_where(it => loaded.has(piece_of(it.from)) and not loaded.has(piece_of(it.to)))
      is some(call) {
    loaded.push(piece_of(call.to))
    inclusions += "{name_of(piece_of(call.to))}  {name_of(piece_of(call.from))} (f{call.to})\n"
  }

  kept = kept_functions(calls)
  var discarded = "", placed = "", cross_references = "", address = 0
  for function in loaded.flat_map(piece => [piece, piece + piece_count]) {
    piece = name_of(piece_of(function))
    size = 1 << function
    if kept.has(function) {
      placed += " .text.f{function} 0x{address.hex(8)} 0x{size.hex(1)} {piece}\n"
      placed += "    0x{address.hex(8)} f{function}\n"
      address += size
    } else {
      discarded += " .text.f{function} 0x0 0x{size.hex(1)} {piece}\n"
    }

    discarded += " .note.GNU-stack\n    0x0 0x0 {piece}\n"
    cross_references += "f{function}  {piece}\n"
    for user in reverse loaded {
      if user == piece_of(function) { continue }
      if calls.any(it => piece_of(it.from) == user and it.to == function) {
        cross_references += "    {name_of(user)}\n"
      }
    }
  }

  """
    Archive member included to satisfy reference by file (symbol)
    {inclusions}
    Discarded input sections
    {discarded}
    Memory Configuration
    FLASH 0x0 0x10000 xr
    Linker script and memory map
    .text 0x0 0x{address.hex(1)}
    {placed}
    OUTPUT(toy.elf)
    Cross Reference Table
    {cross_references}
    """
}

fn bytes_said_to_be_freed(calls: [Call]) -> Map<Text, Int> {
  Map.of(savings_of(Firmware(read_gnu_map(map_of(calls)))), it => (it.piece, it.freed.flash))
}

// Only a piece's first function takes part, so every reference that a kept piece has survives.
test "each call that's kept is said to free what linking again without it frees" (
  drawn: List<(FirstFunction, FirstFunction)>,
) {
  // A saving is made of library pieces alone, so no library calls the application here.
  calls = drawn
    .map(((from, to)) => Call { from, to })
    .filter(it => is_application(it.from) or not is_application(it.to))
  var freed = Map<Text, Int>()
  for call in calls {
    if not is_application(call.from) or is_application(call.to) { continue }
    if not kept_functions(calls).has(call.from) { continue }
    others = calls.filter(it => it.to != call.to or not is_application(it.from))
    freed[name_of(call.to)] = flash_used(calls) - flash_used(others)
  }

  expect bytes_said_to_be_freed(calls) == freed
}

test "what wholly discarded code calls never changes what a call is said to free" (
  drawn: List<Call>,
) {
  // Few drawn programs keep any library, so each gets a call that has two pieces to free.
  calls = drawn + [Call { from: 0, to: 3 }, Call { from: 3, to: 4 }]
  kept_pieces = kept_functions(calls).map(piece_of)
  expect bytes_said_to_be_freed(calls)
    == bytes_said_to_be_freed(calls.filter(it => kept_pieces.has(piece_of(it.from))))
}
