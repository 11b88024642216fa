// Reads the simple layout, which the samples show.
import ../rules/map {
  Address, Length, MapFile, Memory, Part, Place, Reference, Region, Section, Symbol,
}
import ./numbers { parse_number }
import ./problem { Problem }

table Heading | word: Str {
  regions     | "REGIONS"
  sections    | "SECTIONS"
  symbols     | "SYMBOLS"
  references  | "REFERENCES"
}

type Reader { map: MapFile = MapFile {}, heading: Heading? = none, line: Int = 0 }
  // Two regions with one name would each count the other's sections.
  claim @map.regions.all_distinct(region => region.name)

pub fn read_map(text: Str) -> MapFile {
  claim if succeeds { result.regions.all_distinct(region => region.name) }

  var reader = Reader {}
  for line in text.lines() {
    reader.line += 1
    reader.read_line(without_comment(line))
  }

  if reader.map.regions.is_empty() {
    fail Problem { line: none, message: "It lists no memory regions." }
  }

  reader.map
}

fn without_comment(line: Str) -> List<Str> {
  var words = line.words().list()
  if words.find_where(word => word.starts_with("#")) is some(at) { words.truncate(at) }
  words
}

fn Reader.read_line(edit self, words: [Str]) {
  if words.is_empty() { return }
  if words is [word] and Heading.all.first_where(it => it.word == word) is some(heading) {
    @heading = heading
    return
  }

  heading = @heading else fail @problem(
    "This is neither GNU ld's map nor the samples' layout, which begins with REGIONS."
  )
  match heading {
    :regions => @read_region(words)
    :sections if words[0][0].is_digit() => @read_part(words)
    :sections => @read_section(words)
    :symbols => @read_symbol(words)
    :references => @read_reference(words)
  }
}

fn Reader.read_region(edit self, words: [Str]) {
  [name, origin, size, kind] = words else fail @shape("A region", "FLASH 0x08000000 64K flash")
  if @map.regions.any(region => region.name == name) {
    fail @problem("There's already a region called {name}.")
  }

  memory = Memory.from_name(kind) else fail @problem("A region is flash or ram, and not “{kind}”.")
  length = Length.of(@number(size)) else fail @problem("A region can't have a size of 0.")
  @map.regions.push(Region { name, memory, origin: @number(origin), size: length, line: @line })
}

fn Reader.read_section(edit self, words: [Str]) {
  load: Place? = match words {
    [_, _, _] => none
    [_, _, _, "from", address, region] => @place(address, region)
    else => fail @shape("A section", ".data 0x20000000 RAM from 0x08004000 FLASH")
  }

  home = @place(words[1], words[2])
  @map.sections.push(Section {
    name: words[0],
    home,
    load: if load == home { none } else { load },
    line: @line,
  })
}

fn Reader.read_part(edit self, words: [Str]) {
  [address, size, owner] = words else fail @shape("A section's part", "0x08000000 0x120 main.o")
  section = @map.sections.last() else fail @problem("This part comes before any section.")
  offset = Address.of(@number(address) - section.home.address)
    else fail @problem("This part begins before its section, {section.name}.")

  length = Length.of(@number(size)) else return
  part = Part {
    offset,
    size: length,
    piece: if owner == "*fill*" { none } else { owner },
    line: @line,
  }

  @map.sections[@map.sections.size - 1].parts.push(part)
}

fn Reader.read_symbol(edit self, words: [Str]) {
  [address, size, piece, name] = words else fail @shape("A symbol", "0x08000000 0x40 main.o main")
  @map.symbols.push(Symbol {
    name,
    address: @number(address),
    size: @number(size),
    piece,
    line: @line,
  })
}

fn Reader.read_reference(edit self, words: [Str]) {
  reference = match words {
    [from, caller, "->", to, symbol] => Reference { from, caller, to, symbol, line: @line }
    [from, "->", to, symbol] => Reference { from, to, symbol, line: @line }
    else => fail @shape("A reference", "main.o main -> libc.a(memcpy.o) memcpy")
  }

  @map.references.push(reference)
}

fn Reader.place(self, written: Str, name: Str) -> Place {
  // Bytes before a region's origin wouldn't be counted.
  claim if succeeds {
    any region in @map.regions {
      region.name == result.region and region.origin <= result.address
    }
  }

  address = @number(written)
  region = @map.regions.first_where(it => it.name == name)
    else fail @problem("There's no region called {name}.")

  if address < region.origin { fail @problem("{written} is before the start of {name}.") }
  Place { region: name, address }
}

fn Reader.number(self, word: Str) -> Address {
  parse_number(word)
    else fail @problem("“{word}” should be a number of up to 48 bits, such as 0x400, 1024 or 1K.")
}

fn Reader.shape(self, what: Str, example: Str) -> Problem {
  @problem("{what} is written like “{example}”.")
}

fn Reader.problem(self, message: Str) -> Problem { Problem { line: @line, message } }
