// A toy linker, which says what --gc-sections really keeps, and writes its map as GNU ld does.
import ../../rules/firmware { Firmware }
import ../../rules/map { Reference }
import ../../rules/savings { by_cost, savings_of, total_of }
import ./reader { read_gnu_map }

// Function n takes 2^n bytes, so a total tells just which functions it counts. The program starts
// at function 0. Each piece has two functions, and pieces 0 to 2 are the application.
const piece_count = 7

type Function = Int where 0 <= it < 2 * piece_count
type FirstFunction = Int where 0 <= it < piece_count
data Call { from: Function, to: Function }

// `requests` are the functions that -u asks for. The script keeps the `hooks`, whose pieces are
// linked with --whole-archive, as those of the `spares` are. It keeps the `constructors` of each
// piece that's read. Without --gc-sections, it's as if every function were one. Each of the
// `defaults` is a call from a piece that has its own weak copy, which only a piece that's read
// anyway replaces. The `optimized` pieces are built for link-time optimization.
data Program {
  calls: List<Call>,
  requests: List<Int> = [],
  hooks: List<Int> = [],
  spares: List<Int> = [],
  constructors: List<Int> = [],
  defaults: List<Call> = [],
  optimized: List<Int> = [],
}

fn piece_of(function: Int) -> Int { function % piece_count }

fn is_application(piece: Int) -> Bool { piece <= 2 }

fn name_of(piece: Int) -> Text {
  if is_application(piece) { "{piece}.o" } else { "lib.a({piece}.o)" }
}

const optimizer_file = "fw.ltrans0.ltrans.o"

// Its line in the cross reference table, under a symbol that it uses.
const optimizer_as_user: Text = "    {optimizer_file}\n"

// An optimized piece's symbols are credited to a stand-in, which lacks any archive's name.
fn credited(piece: Int, program: Program) -> Text {
  if program.optimized.has(piece) { "{piece}.o (symbol from plugin)" } else { name_of(piece) }
}

// Whom the cross reference table lists first under a piece's symbols. ld names the optimizer's file
// for some optimized ones, and just the stand-in for others. Here those are the application's.
fn definers(piece: Int, program: Program) -> List<Text> {
  name = credited(piece, program)
  if program.optimized.has(piece) and not is_application(piece) {
    [optimizer_file, name]
  } else {
    [name]
  }
}

// The pieces that the linker reads, and its list of included members.
fn read_pieces(program: Program) -> (List<Int>, Text) {
  calls = program.calls
  var loaded: List<Int> = [0, 1, 2], inclusions = ""
  for function in program.requests + program.hooks + program.spares {
    if loaded.has(piece_of(function)) { continue }
    loaded.push(piece_of(function))
    cause: Text = if program.requests.has(function) { "f{function}" } else { "--whole-archive" }
    inclusions += "{name_of(piece_of(function))}  ({cause})\n"
  }

  while calls.first_where(it => loaded.has(piece_of(it.from)) and not loaded.has(piece_of(it.to)))
      is some(call) {
    loaded.push(piece_of(call.to))
    from = credited(piece_of(call.from), program)
    inclusions += "{name_of(piece_of(call.to))}  {from} (f{call.to})\n"
  }

  (loaded, inclusions)
}

fn replaced_defaults(program: Program) -> List<Call> {
  (loaded, _) = read_pieces(program)
  program.defaults.filter(it => loaded.has(piece_of(it.from)) and loaded.has(piece_of(it.to)))
}

fn kept_functions(program: Program) -> List<Int> {
  (loaded, _) = read_pieces(program)
  constructors = program.constructors.filter(it => loaded.has(piece_of(it)))
  var kept = Set.of(program.requests + program.hooks + constructors + [0])
  calls = program.calls + replaced_defaults(program)
  while calls.first_where(it => kept.has(it.from) and not kept.has(it.to)) is some(call) {
    kept.add(call.to)
  }

  kept.keys().sorted()
}

fn flash_used(program: Program) -> Int { kept_functions(program).sum(function => 1 << function) }

fn map_of(program: Program) -> Text {
  defaults = replaced_defaults(program)
  calls = program.calls + defaults
  (loaded, inclusions) = read_pieces(program)
  kept = kept_functions(program)
  var discarded = "", placed = "", cross_references = "", address = 0
  for function in loaded.flat_map(piece => [piece, piece + piece_count]) {
    is_optimized = program.optimized.has(piece_of(function))
    piece: Text = if is_optimized { optimizer_file } else { name_of(piece_of(function)) }
    size = 1 << function
    if kept.has(function) {
      placed += " .text.f{function} 0x{address.hex(8)} 0x{size.hex(1)} {piece}\n"
      placed += "    0x{address.hex(8)} f{function}\n"
      address += size
    } else {
      discarded += " .text.f{function} 0x0 0x{size.hex(1)} {piece}\n"
    }

    for call in defaults.filter(it => it.from == function) {
      discarded += " .text.f{call.to} 0x0 0x2 {piece}\n"
    }

    discarded += " .note.GNU-stack\n    0x0 0x0 {piece}\n"
    cross_references += "f{function}  {definers(piece_of(function), program).join("\n    ")}\n"
    if is_optimized {
      // A stand-in's own sections are discarded, whether or not its code is kept.
      discarded += " .text 0x0 0x0 {credited(piece_of(function), program)}\n"
    } else if calls.any(
      it => it.to == function and kept.has(it.from) and program.optimized.has(piece_of(it.from))
    ) {
      cross_references += optimizer_as_user
    }

    for user in reverse loaded {
      if user == piece_of(function) { continue }
      if calls.any(it => piece_of(it.from) == user and it.to == function) {
        cross_references += "    {credited(user, program)}\n"
      }
    }
  }

  """
    Archive member included to satisfy reference by file (symbol)
    {inclusions}
    Discarded input sections
    {discarded}
    Memory Configuration
    FLASH 0x0 0x10000 xr
    Linker script and memory map
    .text 0x0 0x{address.hex(1)}
    {placed}
    OUTPUT(toy.elf)
    Cross Reference Table
    {cross_references}
    """
}

fn bytes_said_to_be_freed(program: Program) -> Map<Text, Int> {
  Map.of(
    savings_of(Firmware(read_gnu_map(map_of(program)))),
    it => (it.piece, it.outcome.freed.flash),
  )
}

fn without_calls_to(piece: Str, program: Program) -> Program {
  calls = program.calls.filter(
    it => name_of(piece_of(it.to)) != piece or not is_application(piece_of(it.from))
  )
  Program { ..program, calls }
}

// For each library piece that the application's kept code calls, links again without those calls.
fn bytes_really_freed(program: Program) -> Map<Text, Int> {
  var freed = Map<Text, Int>()
  for call in program.calls {
    piece = piece_of(call.to)
    if not is_application(piece_of(call.from)) or is_application(piece) { continue }
    if not kept_functions(program).has(call.from) { continue }
    name = name_of(piece)
    freed[name] = flash_used(program) - flash_used(without_calls_to(name, program))
  }

  freed
}

// The calls whose savings a map can tell exactly. Only a piece's first function takes part, so
// every reference that a kept piece has survives. A saving is made of library pieces alone, so no
// library calls the application.
fn plain_calls(drawn: [(FirstFunction, FirstFunction)]) -> List<Call> {
  drawn
    .map(((from, to)) => Call { from, to })
    .filter(it => is_application(it.from) or not is_application(it.to))
}

// Few drawn programs keep any library, so this gives one a call that has two pieces to free.
const costly_call: List<Call> = [Call { from: 0, to: 3 }, Call { from: 3, to: 4 }]

test "each call that's kept is said to free what linking again without it frees" (
  drawn: List<(FirstFunction, FirstFunction)>,
) {
  program = Program { calls: plain_calls(drawn) }
  expect bytes_said_to_be_freed(program) == bytes_really_freed(program)
}

test "a second link bears out each saving, whatever the link command requests" (
  drawn: List<(FirstFunction, FirstFunction)>,
  requests: List<FirstFunction>,
) {
  program = Program {
    calls: plain_calls(drawn) + costly_call,
    requests: requests.map(it => Int(it)),
  }

  expect bytes_said_to_be_freed(program) == bytes_really_freed(program)
}

test "a second link bears out each saving, whatever the script keeps that nothing calls" (
  drawn: List<(FirstFunction, FirstFunction)>,
  hooks: List<FirstFunction>,
) {
  var program = Program { calls: plain_calls(drawn) + costly_call }

  // No map shows that the script also keeps a piece that has a chain.
  called = kept_functions(program)
  program.hooks =
    hooks.map(it => Int(it)).filter(it => not is_application(it) and not called.has(it))
  expect bytes_said_to_be_freed(program) == bytes_really_freed(program)
}

test "a second link bears out each saving, whichever discarded functions call each other" (
  drawn: List<(FirstFunction, FirstFunction)>,
  others: List<Call>,
) {
  var program = Program { calls: plain_calls(drawn) + costly_call }
  kept = kept_functions(program)
  dead = others.filter(it => not kept.has(it.from) and not kept.has(it.to))
  program.calls = each(dead + program.calls, program.calls + dead)
  expect bytes_said_to_be_freed(program) == bytes_really_freed(program)
}

// A kept piece may have a discarded call to a kept function here, so a saving may be too small.
test "in any program, each piece that's said to go is gone from the second link" (
  drawn: List<Call>,
  requests: List<Function>,
) {
  program = Program { calls: drawn + costly_call, requests: requests.map(it => Int(it)) }
  for saving in savings_of(Firmware(read_gnu_map(map_of(program)))) {
    left = kept_functions(without_calls_to(saving.piece, program)).map(it => name_of(piece_of(it)))
    expect not saving.outcome.leaving.any(piece => left.has(piece))
  }
}

test "what wholly discarded code calls never changes what a call is said to free" (
  drawn: List<Call>,
) {
  program = Program { calls: drawn + costly_call }
  kept_pieces = kept_functions(program).map(piece_of)
  calls = program.calls.filter(it => kept_pieces.has(piece_of(it.from)))
  expect bytes_said_to_be_freed(program) == bytes_said_to_be_freed(Program { calls })
}

// Links again without just the calls that are listed, and tells whether any piece that's said to go
// is read.
fn is_any_read_again(dropped: [Reference], leaving: [Text], program: Program) -> Bool {
  calls = program.calls.filter(
    call => not dropped.any(
      link => link.from == name_of(piece_of(call.from)) and link.symbol == "f{call.to}"
    )
  )
  (loaded, _) = read_pieces(Program { ..program, calls })
  loaded.any(piece => leaving.has(name_of(piece)))
}

test "a second link reads no piece of a saving that's promised outright, whatever is kept" (
  drawn: List<Call>,
  requests: List<Function>,
  spares: List<Function>,
  constructors: List<Function>,
) {
  program = Program {
    calls: drawn + costly_call,
    requests: requests.map(it => Int(it)),
    spares: spares.map(it => Int(it)),
    constructors: each(constructors.map(it => Int(it)), List.filled_by(2 * piece_count, i => i)),
  }

  for saving in savings_of(Firmware(read_gnu_map(map_of(program)))) {
    expect saving.outcome.still_read is not none
      or not is_any_read_again(saving.dropped, saving.outcome.leaving, program)
  }
}

// A piece that's kept only for its constructor may be unexplained, and is then taken to stay. So
// there are none here.
test "a saving's pieces are said to be still read just when a second link reads one" (
  drawn: List<Call>,
  spares: List<Function>,
) {
  program = Program { calls: drawn + costly_call, spares: each([], spares.map(it => Int(it))) }
  for saving in savings_of(Firmware(read_gnu_map(map_of(program)))) {
    expect (saving.outcome.still_read is not none)
      == is_any_read_again(saving.dropped, saving.outcome.leaving, program)
  }
}

type LibraryPiece = Int where 3 <= it < piece_count

// Pieces 3 and 5 are called, and both need piece 4.
const sharing_calls: List<Call> = costly_call + [Call { from: 0, to: 5 }, Call { from: 5, to: 4 }]

test "a total is what linking again without all its calls frees" (
  drawn: List<(FirstFunction, FirstFunction)>,
  requests: List<FirstFunction>,
  ticked: List<LibraryPiece>,
) {
  program = Program {
    calls: plain_calls(drawn) + sharing_calls,
    requests: each([], requests.map(it => Int(it))),
  }

  called = ticked.map(piece => name_of(piece))
  var second = copy program
  for piece in called { second = without_calls_to(piece, second) }
  expect total_of(called, Firmware(read_gnu_map(map_of(program)))).freed.flash
    == flash_used(program) - flash_used(second)
}

test "a total's pieces are said to be still read just when a second link reads one" (
  drawn: List<Call>,
  spares: List<Function>,
  ticked: List<LibraryPiece>,
) {
  program = Program { calls: drawn + sharing_calls, spares: each([], spares.map(it => Int(it))) }
  firmware = Firmware(read_gnu_map(map_of(program)))
  called = ticked.map(piece => name_of(piece))
  dropped = savings_of(firmware).filter(it => called.has(it.piece)).flat_map(it => it.dropped)
  total = total_of(called, firmware)
  expect (total.still_read is not none) == is_any_read_again(dropped, total.leaving, program)
}

// With just these calls, the linker reads only the library pieces that it keeps.
fn without_dead_calls(calls: [Call]) -> List<Call> {
  kept = kept_functions(Program { calls })
  calls.filter(it => kept.has(it.from))
}

// Each default is in a piece that's kept, and is for a library piece's second function.
fn with_defaults(calls: [Call], drawn: [(FirstFunction, LibraryPiece)]) -> Program {
  kept = kept_functions(Program { calls })
  Program {
    calls,
    defaults: drawn
      .filter(((from, to)) => from != to and kept.has(from))
      .map(((from, to)) => Call { from, to: to + piece_count }),
  }
}

fn pieces_lost(first: Program, second: Program) -> List<Text> {
  read_pieces(first).0.filter(it => not read_pieces(second).0.has(it)).map(name_of).sorted()
}

test "default handlers change no chain or call, and the pieces that go are a second link's" (
  drawn: List<(FirstFunction, FirstFunction)>,
  handlers: List<(FirstFunction, LibraryPiece)>,
) {
  program = with_defaults(without_dead_calls(plain_calls(drawn) + sharing_calls), handlers)
  firmware = Firmware(read_gnu_map(map_of(program)))
  plain = Firmware(read_gnu_map(map_of(Program { ..program, defaults: [] })))
  for piece in 3..piece_count {
    expect described(firmware.chain_to(name_of(piece)) else [])
      == described(plain.chain_to(name_of(piece)) else [])
  }

  savings = savings_of(firmware)
  expect savings.map(it => described(it.dropped))
    == savings_of(plain).map(it => described(it.dropped))
  for saving in savings {
    second = without_calls_to(saving.piece, program)
    expect saving.outcome.leaving.sorted() == pieces_lost(program, second)
    expect saving.outcome.still_read is none

    // A copy is back if the second link has the piece that holds it, and doesn't replace it.
    back = replaced_defaults(program)
      .filter(it => not replaced_defaults(second).has(it) and read_pieces(second).0.has(it.from))
    expect Set.of(saving.outcome.returning.map(it => (it.piece, it.symbol)))
      == Set.of(back.map(it => (name_of(it.from), "f{it.to}")))
    expect (saving.outcome.certainty() is :promised) == back.is_empty()
    expect total_of([copy saving.piece], firmware) == saving.outcome
  }
}

fn described(links: [Reference]) -> List<Text> { links.map(it => "{it.from} {it.symbol}") }

test "each kept call names its caller, whichever of the application's pieces are optimized" (
  drawn: List<Call>,
  pieces: List<FirstFunction>,
) {
  optimized = pieces.map(it => Int(it)).filter(is_application)
  program = Program { calls: drawn + costly_call, optimized }

  // A caller counts whether or not the optimizer's file makes its call too.
  text = map_of(program)
  firmware = Firmware(read_gnu_map(each(text, text.replace(optimizer_as_user, ""))))
  names = firmware.map.references.map(link => link.from) + firmware.map.discarded.keys()
  expect not names.any(name => name.contains("plugin"))
  dropped = savings_of(firmware).flat_map(saving => saving.dropped)
  for call in program.calls {
    if not is_application(piece_of(call.from)) or is_application(piece_of(call.to)) { continue }
    if not kept_functions(program).has(call.from) { continue }
    expect dropped.any(
      link => link.from == name_of(piece_of(call.from)) and link.symbol == "f{call.to}"
    )
  }
}

test "no member is taken for the application's, whichever are optimized at link time" (
  drawn: List<Call>,
  members: List<LibraryPiece>,
) {
  program = Program { calls: drawn + sharing_calls, optimized: members.map(it => Int(it)) }
  text = map_of(program)
  firmware = Firmware(read_gnu_map(each(text, text.cut_text("Cross Reference").0)))
  application: List<Text> = ["0.o", "1.o", "2.o", optimizer_file]
  for link in firmware.map.references {
    expect link.from.starts_with("lib.a(") or application.has(link.from)
  }
}

test "each figure in the ranking is what a second link frees, whichever members are optimized" (
  drawn: List<(FirstFunction, FirstFunction)>,
  members: List<LibraryPiece>,
) {
  program = Program {
    calls: without_dead_calls(plain_calls(drawn) + sharing_calls),
    optimized: members.map(it => Int(it)),
  }

  var is_past_figures = false
  for saving in by_cost(savings_of(Firmware(read_gnu_map(map_of(program)))), :flash) {
    figure = saving.outcome.figure(:flash) else {
      expect not members.is_empty()
      is_past_figures = true
      continue
    }

    // The optimizer's file is the application's, and makes the optimized members' calls.
    calls = program.calls.filter(
      it => name_of(it.to) != saving.piece
        or not (is_application(it.from) or members.any(m => m == it.from))
    )
    expect figure == flash_used(program) - flash_used(Program { calls })
    expect not is_past_figures
  }
}
