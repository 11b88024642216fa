// Turns GNU ld's listing into sections and symbols.
import ../../rules/map { Guess, Part, Region, Section, Symbol }
import ./guesses { find_guesses }
import ./listing { Input, Output, script_piece }
import ./loads { Image, give_way, image_of }
import ./memory { unclear_at_zero }
import ./placing { Placed, place_sections }

// What's in memory, and where. Each field is the MapFile's of that name.
pub data Layout {
  regions: List<Region>,
  sections: List<Section>,
  symbols: List<Symbol>,
  remarks: List<Text>,
  guesses: List<Guess>,
}

pub fn read_layout(listed: [Output], declared: [Region]) -> Layout {
  var regions: List<Region> = copy declared
  placed = place_sections(listed, edit regions)
  images = placed.filter_map(image_of)
  Layout {
    sections: placed.filter_map(it => section_of(it, images)),
    symbols: placed.flat_map(it => it.output.inputs.flat_map(symbols_of)),
    remarks: placed.filter_map(remark_on),
    guesses: find_guesses(placed, unclear_at_zero(listed), regions),
    regions,
  }
}

// One that's used outside every region is counted just where it's stored.
fn section_of(section: Placed, images: [Image]) -> Section? {
  Section {
    name: section.output.name,
    home: section.home else try section.stored_at(),
    load: if section.home is none { none } else { section.stored_at() },
    parts: give_way(section, images) else parts_of(section.output),
    line: section.output.line,
  }
}

fn remark_on(section: Placed) -> Text? {
  is_stored_outside = section.load is some(load) and load.is_counted() and load.place is none
  if section.home is not none and not is_stored_outside { return none }
  "{section.output.name} has an address outside every region, and isn't counted there."
}

// A section that has no contents, such as a stack, is reserved on purpose, and so isn't padding.
fn parts_of(output: Output) -> List<Part> {
  var parts = List<Part>(), covered = 0
  for input in output.inputs.filter(it => it.piece is not none) {
    offset = input.address - output.address
    if offset > covered {
      parts.push(Part { offset: covered, size: offset - covered, piece: none })
    }

    parts.push(Part { offset, size: input.size, piece: input.piece, line: input.line })
    covered = offset + input.size
  }

  if covered < output.size {
    piece: Text? = if parts.is_empty() { script_piece } else { none }
    parts.push(Part { offset: covered, size: output.size - covered, piece, line: output.line })
  }

  parts
}

// ld gives no sizes for symbols, so each is taken to last until the next.
fn symbols_of(input: Input) -> List<Symbol> {
  piece = input.piece else return []
  end = input.address + input.size
  labels = input.labels.filter(it => input.address <= it.address < end).sorted_by(it => it.address)
  labels.map(label => {
    next = labels.get(labels.partition_point(it => it.address <= label.address))?.address else end
    Symbol {
      name: label.name,
      address: label.address,
      size: next - label.address,
      piece,
      line: label.line,
    }
  })
}
