// Which of the sections that GNU ld lists are in memory.
import ./listing { Input, Output }
import ./regions { follows_on }

// At address 0, part of a name is sign enough. Elsewhere it has to be whole, since firmware may
// well have a .debug_monitor.
const unloaded_words: List<Text> = [".debug", ".comment", ".stab", ".attributes"]

const tool_sections: List<Text> = [
  ".comment", ".debug", ".line", ".stab", ".stabstr", ".stab.excl", ".stab.exclstr", ".stab.index",
  ".stab.indexstr", ".gnu_debuglink", ".gnu_debugaltlink", ".gnu.attributes",
  ".gnu.build.attributes", ".ARM.attributes", ".ARC.attributes", ".c6xabi.attributes",
  ".csky.attributes", ".MSP430.attributes", ".riscv.attributes",
]

// Each follows ".debug_", or ".zdebug_" if it's compressed.
const dwarf_sections: List<Text> = [
  "abbrev", "addr", "aranges", "cu_index", "frame", "funcnames", "gnu_pubnames", "gnu_pubtypes",
  "info", "line", "line_str", "loc", "loclists", "macinfo", "macro", "names", "pubnames",
  "pubtypes", "ranges", "rnglists", "sfnames", "srcinfo", "str", "str_offsets", "sup", "tu_index",
  "typenames", "types", "varnames", "weaknames",
]

// Whether only a debugger or another tool reads it, wherever it's listed.
pub fn is_for_tools(output: Output) -> Bool {
  kind = output.name.strip_prefix(".debug_") else output.name.strip_prefix(".zdebug_")
  if kind is some(name) { dwarf_sections.has(name) } else { tool_sections.has(output.name) }
}

// The pieces that are named in `discarded`, and have no bytes in memory. Bytes can be in memory
// without being charged to the piece: outside every region, in a merged string, or in the .tbss
// that each thread gets a copy of.
pub fn wholly_discarded(discarded: [Input], listed: [Output]) -> Set<Text> {
  var pieces = Set.of(discarded.filter_map(input => input.piece))
  for output in in_memory(listed) + listed.filter(is_thread_zeros) {
    for input in output.inputs {
      if input.size > 0 and input.piece is some(piece) { pieces.swap_remove(piece) }
    }
  }

  pieces
}

fn in_memory(listed: [Output]) -> List<Output> {
  located(listed).filter(it => not is_for_tools(it))
}

// The sections in memory, and any tool's that the script gave an address. That takes no room, but
// shows how far its region had been filled. ld lists the rest of what's not in memory at address 0.
pub fn located(listed: [Output]) -> List<Output> {
  real_line: Int? = match at_zero(listed) {
    :nothing => none
    :known(line) => line
    :unclear(unclear) => unclear.counted_line
  }

  listed.filter(
    it => takes_room(it) and (it.address != 0 or it.load is not none or it.line == real_line)
  )
}

pub fn unclear_at_zero(listed: [Output]) -> Unclear? {
  if at_zero(listed) is :unclear(unclear) { unclear } else { none }
}

// Each thread has its own zeros, so they take no room where they're listed.
fn takes_room(output: Output) -> Bool { output.size > 0 and not is_thread_zeros(output) }

// A section that has anything else as well does take room.
fn is_thread_zeros(output: Output) -> Bool {
  inputs = output.inputs.filter(it => it.piece is not none and it.size > 0)
  output.name == ".tbss"
    or (not inputs.is_empty() and inputs.all(input => input.name.starts_with(".tbss")))
}

// At most one of the sections that are listed at address 0 is there.
type AtZero = nothing | known(line: Int) | unclear(Unclear)

// If the map doesn't show which, the first that might be is counted, and the others are left out.
// Each of them is then a guess.
pub data Unclear { counted_line: Int, left_out: List<Output> }

// The best sign is that the next section begins where it ends.
fn at_zero(listed: [Output]) -> AtZero {
  outputs = listed.filter(it => takes_room(it) and not is_for_tools(it))
  candidates = outputs.filter(
    it => it.address == 0 and (it.load is not none or not it.is_named(unloaded_words))
  )
  starts = outputs.map(it => it.address) + outputs.filter_map(it => it.load)
  next = starts.filter(it => it > 0).min() else 0
  known_line = candidates.filter(it => follows_on(next, it.size)).max_by(it => it.size)?.line
    else candidates.first_where(it => it.load is not none or it.inputs.any(is_code_or_zeros))?.line
  if known_line is some(line) { return :known(line) }
  first = candidates.first() else return :nothing
  :unclear(Unclear { counted_line: first.line, left_out: candidates[1..] })
}

fn is_code_or_zeros(input: Input) -> Bool {
  input.name.starts_with(".text") or input.name.starts_with(".bss")
}
