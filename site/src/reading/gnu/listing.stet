// Reads the parts of GNU ld's map that are headed "Linker script and memory map" and "Discarded
// input sections", just as they're written.
import ../numbers { parse_hex }
import ../problem { Problem }

// The piece that's charged for what the linker script itself stores or reserves.
pub const script_piece = "linker script"

// A line `has_stand_in` if the piece that it names was built for link-time optimization.
pub data Line { number: Int, text: Text, has_stand_in: Bool = false }

pub data Label { name: Text, address: Int, line: Int }

// An input that has no piece is padding.
pub data Input {
  name: Text,
  address: Int,
  size: Int,
  piece: Text?,
  line: Int,
  labels: List<Label> = [],
}

pub fn Input.is_blank(self) -> Bool {
  @piece is none or @name.starts_with(".bss") or @name == "COMMON"
}

pub data Output {
  name: Text,
  address: Int,
  size: Int,
  load: Int?,
  line: Int,
  inputs: List<Input> = [],
}

pub fn Output.is_named(self, words: [Text]) -> Bool {
  name = @name.lower_ascii()
  words.any(word => name.contains(word))
}

// A string that was merged with another keeps its old size in the listing. The inputs of one
// section never really overlap, so each is cut off where the next begins.
pub fn Output.without_merged_bytes(self) -> Output {
  end = @address + @size
  var inputs = @inputs.filter(it => @address <= it.address < end)
  inputs.sort_by(it => it.address)
  for i in 0..inputs.size {
    room = (inputs.get(i + 1)?.address else end) - inputs[i].address
    inputs[i].size = min(inputs[i].size, room)
  }

  inputs.retain(input => input.size > 0)
  Output { name: @name, address: @address, size: @size, load: @load, line: @line, inputs }
}

pub fn read_outputs(lines: [Line]) -> List<Output> {
  var outputs = List<Output>()
  for line in unwrapped(lines) {
    words = line.text.words().list()
    if not line.text.starts_with(" ") {
      if read_output(words, line.number) is some(output) { outputs.push(output) }
    } else if not outputs.is_empty() {
      outputs[outputs.size - 1].read_content(words, line.number)
    }
  }

  outputs
}

// The files that were given to the linker.
pub fn loaded_files(lines: [Line]) -> List<Str> {
  lines.filter_map(line => line.text.strip_prefix("LOAD "))
}

pub fn read_discarded(lines: [Line]) -> List<Input> {
  unwrapped(lines).filter_map(line => read_input(line.text.words().list(), line.number))
}

// ld puts a long name on a line of its own, and its address and size on the next.
fn unwrapped(lines: [Line]) -> List<Line> {
  var joined = List<Line>(), follows_name = false
  for line in lines {
    words = line.text.words().list()
    has_numbers = words.size >= 2 and words[..2].all(word => word.starts_with("0x"))
    if follows_name and has_numbers and not is_script_data(words) {
      joined[joined.size - 1].text += line.text
    } else {
      joined.push(line)
    }

    follows_name = words.size == 1
  }

  joined
}

fn is_script_data(words: [Str]) -> Bool {
  words is [_, _, "BYTE" | "SHORT" | "LONG" | "QUAD" | "SQUAD", ..]
}

fn read_output(words: [Str], line: Int) -> Output? {
  [name, address, size, ..] = words else return none
  if not address.starts_with("0x") { return none }
  load: Int? = if words is [_, _, _, "load", "address", from] { number(from, line) } else { none }
  Output { name, address: number(address, line), size: number(size, line), load, line }
}

fn Output.read_content(edit self, words: [Str], line: Int) {
  if read_input(words, line) is some(input) {
    @inputs.push(input)
  } else if not @inputs.is_empty() and read_label(words, line) is some(label) {
    @inputs[@inputs.size - 1].labels.push(label)
  }
}

fn read_input(words: [Str], line: Int) -> Input? {
  [first, second, third, ..] = words else return none
  if is_script_data(words) {
    return Input {
      name: third,
      address: try parse_hex(first),
      size: try parse_hex(second),
      piece: script_piece,
      line,
    }
  }

  piece: Text? = if first == "*fill*" or words.size == 3 { none } else { words[3..].join(" ") }
  Input { name: first, address: try parse_hex(second), size: try parse_hex(third), piece, line }
}

// The script's assignments and ld's remarks also begin with a number, but aren't symbols.
fn read_label(words: [Str], line: Int) -> Label? {
  [address, first, ..] = words else return none
  if first is "ASSERT" | "(size" or words.any(word => word is "=" | "+=" | "-=") { return none }
  Label { name: words[1..].join(" "), address: try parse_hex(address), line }
}

pub fn number(word: Str, line: Int) -> Int {
  parse_hex(word)
    else fail Problem { line, message: "“{word}” should be a number of up to 48 bits." }
}
