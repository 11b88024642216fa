// Turns GNU ld's listing into sections and symbols.
import ../../rules/map { MapFile, Part, Place, Region, Section, Symbol }
import ./guesses { Placement, find_guesses }
import ./listing { Input, Output, script_piece }
import ./regions { Placer, follows_on, mark_as_written, max_alignment_gap }

const initialized_words: List<Text> = ["data", "text", "code", "func"]
const uninitialized_words: List<Text> = ["bss", "noinit", "no_init", "heap", "stack"]
const initialized_inputs: List<Text> = [".text", ".rodata", ".data"]
const unloaded_words: List<Text> = [".debug", ".comment", ".stab", ".attributes"]

pub fn add_sections(edit map: MapFile, listed: [Output]) {
  outputs = in_memory(listed)
  unclear: List<Output> = if at_zero(listed) is :unclear(candidates) { candidates } else { [] }
  var placer = Placer(copy map.regions)
  var placements = unclear[min(1, unclear.size)..].map(output => Placement {
    output,
    address: 0,
    counted_in: none,
    is_sure: false,
  })

  for i, output in outputs {
    home = placer.place(output.address, output.size)
    contents = has_contents(outputs, i, map.regions)
    stored_at = if contents is :surely | :probably { output.load } else { none }
    load: Place? = if stored_at is some(address) {
      placer.place(address, output.size)
    } else {
      none
    }

    is_sure = output.line != unclear.first()?.line
    placements.push(Placement {
      output,
      address: output.address,
      counted_in: home?.region,
      is_sure,
    })

    if output.load is some(address) and contents is not :surely_not {
      placements.push(Placement {
        output,
        address,
        counted_in: load?.region,
        is_sure: contents is :surely,
      })
    }

    if home is none or (stored_at is not none and load is none) {
      map.remarks.push(
        "{output.name} has an address outside every region, and isn't counted there."
      )
    }

    inputs = without_merged_bytes(output)
    if home is some(place) {
      is_copied_in = load is some(source) and source.region != place.region
      is_zeroed = inputs.all(is_blank) and inputs.any(input => input.piece is not none)
      if is_copied_in or is_zeroed { mark_as_written(edit map.regions, place.region) }
    }

    map.symbols += inputs.flat_map(symbols_of)
    map.sections.push(Section {
      name: output.name,
      home: home else load else continue,
      load: if home is none { none } else { load },
      parts: parts_of(output, inputs),
      line: output.line,
    })
  }

  map.guesses = find_guesses(placements, map.regions)
}

// The pieces that are named in `discarded`, and have no bytes in memory. Bytes can be in memory
// without being charged to the piece: outside every region, in a merged string, or in the .tbss
// that each thread gets a copy of.
pub fn wholly_discarded(discarded: [Input], listed: [Output]) -> Set<Text> {
  var pieces = Set.of(discarded.filter_map(input => input.piece))
  for output in in_memory(listed) + listed.filter(is_thread_zeros) {
    for input in output.inputs {
      if input.size > 0 and input.piece is some(piece) { pieces.swap_remove(piece) }
    }
  }

  pieces
}

// ld also lists what only a debugger reads, at address 0.
fn in_memory(listed: [Output]) -> List<Output> {
  real_line = match at_zero(listed) {
    :known(output) => some(output.line)
    :unclear(candidates) => candidates.first()?.line
  }

  listed.filter(
    it => takes_room(it) and (it.address != 0 or it.load is not none or it.line == real_line)
  )
}

// Each thread has its own zeros, so they take no room where they're listed.
fn takes_room(output: Output) -> Bool { output.size > 0 and not is_thread_zeros(output) }

// A section that has anything else as well does take room.
fn is_thread_zeros(output: Output) -> Bool {
  inputs = output.inputs.filter(it => it.piece is not none and it.size > 0)
  output.name == ".tbss"
    or (not inputs.is_empty() and inputs.all(input => input.name.starts_with(".tbss")))
}

// At most one of the sections that are listed at address 0 is there. If the map doesn't show which,
// it's taken to be the first of those that might be.
type AtZero = known(Output) | unclear(List<Output>)

// The best sign is that the next section begins where it ends.
fn at_zero(listed: [Output]) -> AtZero {
  outputs = listed.filter(takes_room)
  candidates = outputs.filter(
    it => it.address == 0 and (it.load is not none or not is_named(it, unloaded_words))
  )
  next = (outputs.map(it => it.address) + outputs.filter_map(it => it.load))
      .filter(it => it > 0)
      .min()
    else 0
  known = candidates.filter(it => follows_on(next, it.size)).max_by(it => it.size)
    else candidates.first_where(it => it.load is not none or it.inputs.any(is_code_or_zeros))
  if known is some(output) { :known(output) } else { :unclear(candidates) }
}

fn is_code_or_zeros(input: Input) -> Bool {
  input.name.starts_with(".text") or input.name.starts_with(".bss")
}

type Answer = surely | probably | probably_not | surely_not

// ld gives a load address even to a section that has nothing to load, such as .bss, and the map
// doesn't say which those are. These are the signs, with the surest first.
fn has_contents(outputs: [Output], at: Int, regions: [Region]) -> Answer {
  output = outputs[at]
  load = output.load else return :surely_not
  if output.inputs.all(is_blank) { return :surely_not }

  // A later section at the same place may be another region's, which this one overflows into.
  if outputs[at + 1..].first_where(it => load == (it.load else it.address)) is some(later) {
    is_sure = later.load is not none and not begins_region(load, regions)
    return if is_sure { :surely_not } else { :probably_not }
  }

  if is_stored_next(outputs[at + 1..], load + output.size, regions)
      and share_a_load(outputs[max(0, at - 1)..]) {
    return :surely
  }

  is_named_initialized = is_named(output, initialized_words)
  if is_named(output, uninitialized_words) and not is_named_initialized { return :probably_not }
  has_values = output.inputs.any(is_initialized)
  if is_named_initialized and has_values { return :surely }

  // A region's first section has a load address only if the script gives it one. But one that comes
  // straight after another may really be that region's overflow.
  previous: read Output? = outputs.get(at - 1)
  if begins_region(output.address, regions) {
    may_overflow = previous is some(it) and follows_on(output.address, it.address + it.size)
    return if may_overflow { :probably } else { :surely }
  }

  is_after_blank = previous is some(it) and extends_blank_section(output, it)
  if is_named_initialized or has_values or not is_after_blank { :probably } else { :probably_not }
}

// Whether one of the sections is stored straight after `end`. One that begins a region would be
// there whatever came before it.
fn is_stored_next(outputs: [Output], end: Int, regions: [Region]) -> Bool {
  outputs.any(output => {
    start = output.load else output.address
    follows_on(start, end) and not begins_region(start, regions)
  })
}

// Neighbors with one load address show that room is left only for sections that have contents.
// After AT(address), load addresses keep step with the others, and leave room for every section.
fn share_a_load(outputs: [Output]) -> Bool {
  for i in 1..outputs.size {
    if outputs[i].load is not none and outputs[i].load == outputs[i - 1].load { return true }
  }

  false
}

fn begins_region(address: Int, regions: [Region]) -> Bool {
  regions.any(region => region.origin == address)
}

fn is_initialized(input: Input) -> Bool {
  input.size > 0
    and initialized_inputs.any(name => input.name == name or input.name.starts_with("{name}."))
}

fn is_blank(input: Input) -> Bool {
  input.piece is none or input.name.starts_with(".bss") or input.name == "COMMON"
}

fn extends_blank_section(output: Output, previous: Output) -> Bool {
  distance = output.address - (previous.address + previous.size)
  output.load == previous.load and 0 <= distance <= max_alignment_gap
}

fn is_named(output: Output, words: [Text]) -> Bool {
  name = output.name.lower_ascii()
  words.any(word => name.contains(word))
}

// A string that was merged with another keeps its old size in the listing. The inputs of one
// section never really overlap, so each is cut off where the next begins.
fn without_merged_bytes(output: Output) -> List<Input> {
  end = output.address + output.size
  var inputs =
    output.inputs.filter(it => output.address <= it.address < end).sorted_by(it => it.address)
  for i in 0..inputs.size {
    room = (inputs.get(i + 1)?.address else end) - inputs[i].address
    inputs[i].size = min(inputs[i].size, room)
  }

  inputs.filter(input => input.size > 0)
}

// A section that has no contents, such as a stack, is reserved on purpose, and so isn't padding.
fn parts_of(output: Output, inputs: [Input]) -> List<Part> {
  var parts = List<Part>(), covered = 0
  for input in inputs.filter(it => it.piece is not none) {
    offset = input.address - output.address
    if offset > covered {
      parts.push(Part { offset: covered, size: offset - covered, piece: none })
    }

    parts.push(Part { offset, size: input.size, piece: input.piece, line: input.line })
    covered = offset + input.size
  }

  if covered < output.size {
    piece: Text? = if parts.is_empty() { script_piece } else { none }
    parts.push(Part { offset: covered, size: output.size - covered, piece, line: output.line })
  }

  parts
}

// ld gives no sizes for symbols, so each is taken to last until the next.
fn symbols_of(input: Input) -> List<Symbol> {
  piece = input.piece else return []
  end = input.address + input.size
  labels = input.labels.filter(it => input.address <= it.address < end).sorted_by(it => it.address)
  labels.map(label => {
    next = labels.get(labels.partition_point(it => it.address <= label.address))?.address else end
    Symbol {
      name: label.name,
      address: label.address,
      size: next - label.address,
      piece,
      line: label.line,
    }
  })
}
