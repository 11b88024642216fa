// Turns GNU ld's listing into sections and symbols.
import ../../rules/map { MapFile, Part, Place, Section, Symbol }
import ./contents { has_contents }
import ./guesses { Placement, find_guesses }
import ./listing { Input, Output, script_piece }
import ./memory { is_for_tools, located, unclear_at_zero }
import ./regions { Placer, is_working_memory, mark_as_written }
import ./reserved { Image, give_way }
import ./stacks { heaps_with_stacks, is_heap_or_stack }

pub fn add_sections(edit map: MapFile, listed: [Output]) {
  outputs = located(listed)
  unclear = unclear_at_zero(listed)
  left_out = unclear[min(1, unclear.size)..]
  var placer = Placer(copy map.regions)
  var placements = left_out.map(output => Placement(output, 0, none, is_sure: false))

  // A heap of no size isn't in memory, but still shows what the stack beside it is.
  var groups = heaps_with_stacks(outputs + listed.filter(it => it.size == 0))
  var grouped_lines = Set<Int>(), images = List<Image>(), reserved = List<(Int, Int)>()
  for i, output in outputs {
    if is_for_tools(output) or grouped_lines.has(output.line) { continue }
    home = placer.place(output.address, output.size)
    if is_heap_or_stack(output)
        and groups.swap_remove(output.address) is some(group)
        and home is some(place)
        and is_working_memory(place.region, map.regions) {
      placements.push(add_end_to_end(edit map, group.filter(it => it.size > 0), place))
      for member in group { grouped_lines.add(member.line) }
      continue
    }

    contents = has_contents(outputs, i, map.regions)
    stored_at = if contents is :surely | :probably { output.load } else { none }
    load: Place? = if stored_at is some(address) { placer.store(output, address) } else { none }
    if load is some(place) {
      images.push(Image { place, size: output.size, is_data: output.is_data() })
    }

    is_sure = output.line != unclear.first()?.line
    placements.push(Placement(output, output.address, home, is_sure: is_sure))
    if output.load is some(address) and contents is not :surely_not {
      placements.push(Placement(output, address, load, is_sure: contents is :surely))
    }

    if home is none or (stored_at is not none and load is none) {
      map.remarks.push(
        "{output.name} has an address outside every region, and isn't counted there."
      )
    }

    inputs = without_merged_bytes(output)
    if home is some(place) {
      is_copied_in = load is some(source) and source.region != place.region
      is_zeroed =
        inputs.all(input => input.is_blank()) and inputs.any(input => input.piece is not none)
      if is_copied_in or is_zeroed { mark_as_written(edit map.regions, place.region) }
    }

    if home is not none and load is none and inputs.all(input => input.piece is none) {
      reserved.push((map.sections.size, output.size))
    }

    map.symbols += inputs.flat_map(symbols_of)
    map.sections.push(Section {
      name: output.name,
      home: home else load else continue,
      load: if home is none { none } else { load },
      parts: parts_of(output, inputs),
      line: output.line,
    })
  }

  for (at, size) in reserved { give_way(edit map.sections[at], size, images) }
  map.guesses = find_guesses(placements, map.regions)
}

// Counts each section straight after the last, and in no other memory. They're placed as one, so
// that none is taken to begin the next region. Their symbols keep the map's addresses.
fn add_end_to_end(edit map: MapFile, outputs: [Output], start: Place) -> Placement {
  var size = 0
  for output in outputs {
    inputs = without_merged_bytes(output)
    map.symbols += inputs.flat_map(symbols_of)
    map.sections.push(Section {
      name: output.name,
      home: Place { ..start, address: start.address + size },
      parts: parts_of(output, inputs),
      line: output.line,
    })

    size += output.size
  }

  Placement(Output { ..outputs[0], size }, start.address, start, is_sure: true)
}

// A string that was merged with another keeps its old size in the listing. The inputs of one
// section never really overlap, so each is cut off where the next begins.
fn without_merged_bytes(output: Output) -> List<Input> {
  end = output.address + output.size
  var inputs =
    output.inputs.filter(it => output.address <= it.address < end).sorted_by(it => it.address)
  for i in 0..inputs.size {
    room = (inputs.get(i + 1)?.address else end) - inputs[i].address
    inputs[i].size = min(inputs[i].size, room)
  }

  inputs.filter(input => input.size > 0)
}

// A section that has no contents, such as a stack, is reserved on purpose, and so isn't padding.
fn parts_of(output: Output, inputs: [Input]) -> List<Part> {
  var parts = List<Part>(), covered = 0
  for input in inputs.filter(it => it.piece is not none) {
    offset = input.address - output.address
    if offset > covered {
      parts.push(Part { offset: covered, size: offset - covered, piece: none })
    }

    parts.push(Part { offset, size: input.size, piece: input.piece, line: input.line })
    covered = offset + input.size
  }

  if covered < output.size {
    piece: Text? = if parts.is_empty() { script_piece } else { none }
    parts.push(Part { offset: covered, size: output.size - covered, piece, line: output.line })
  }

  parts
}

// ld gives no sizes for symbols, so each is taken to last until the next.
fn symbols_of(input: Input) -> List<Symbol> {
  piece = input.piece else return []
  end = input.address + input.size
  labels = input.labels.filter(it => input.address <= it.address < end).sorted_by(it => it.address)
  labels.map(label => {
    next = labels.get(labels.partition_point(it => it.address <= label.address))?.address else end
    Symbol {
      name: label.name,
      address: label.address,
      size: next - label.address,
      piece,
      line: label.line,
    }
  })
}
