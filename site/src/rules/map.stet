// What a map file says, whichever layout it was written in.
import ./pieces { is_library }
import ./spare_copies { SpareCopies, SpareCopy }

// Addresses and sizes have up to 48 bits, which is more than any control unit has. That keeps them
// exact as floats, in which the strips are drawn.
pub const max_address = 1 << 48

pub type Address = Int where 0 <= it <= max_address
pub type Length = Int where 1 <= it <= max_address

pub table Memory | label: Str {
  flash          | "flash"
  ram            | "working memory"
}

// Each `line` in this file is the number of the line in the map file that the record came from.
pub data Region { name: Text, memory: Memory, origin: Address, size: Length, line: Int = 0 }

pub fn Region.end(self) -> Int { @origin + @size }

// A place names its region, since what overflows one region may have an address in the next.
pub data Place { region: Text, address: Address }

// The bytes that one piece puts in a section. A piece is an object file or a member of a library,
// and a part that has none is padding.
pub data Part { offset: Address, size: Length, piece: Text?, line: Int = 0 }

// A section is used at its `home`. One that has initialized variables also has a `load` place,
// where their first values are stored.
pub data Section {
  name: Text,
  home: Place,
  load: Place? = none,
  parts: List<Part> = [],
  line: Int = 0,
}

// A symbol only names bytes that a part already holds, so no total is ever made from symbols.
pub data Symbol { name: Text, address: Address, size: Address, piece: Text, line: Int = 0 }

// The piece `from` needs `symbol`, which is in the piece `to`. `caller` is the function or the
// variable that needs it, if the map says. It `is_also_from_optimizer` if `from` is a member that
// was built for link-time optimization, and one of the optimizer's files makes the same reference.
pub data Reference {
  from: Text,
  to: Text,
  symbol: Text,
  caller: Text? = none,
  is_also_from_optimizer: Bool = false,
  line: Int = 0,
}

// The optimizer's file speaks for a library's member. A marked one is named, as a loose file is.
pub fn Reference.is_left_out(self, own: Set<Text>) -> Bool {
  @is_also_from_optimizer and is_library(@from, own)
}

// The spare copy that `from` would have, if it defined the symbol too.
pub fn Reference.as_spare_copy(self) -> SpareCopy {
  SpareCopy { piece: @from, symbol: @symbol, replaced_by: @to }
}

// A request is a reference that the link itself makes, as with -u. This is its `from`, though it
// isn't a piece.
pub const link_command = "link command"

pub fn Reference.is_request(self) -> Bool { @from == link_command }

// Whether it's from the application to a library.
pub fn Reference.is_library_call(self, own: Set<Text>) -> Bool {
  not @is_request() and not is_library(@from, own) and is_library(@to, own)
}

// The map doesn't show whether `section` takes room in `region`, where it would reach `end`.
pub data Guess { section: Text, region: Text, end: Int, is_counted: Bool, line: Int }

// An ASSERT in the linker script that failed the link.
pub data FailedAssertion { message: Text, line: Int }

// The simple layout has just the first four of these.
pub data MapFile {
  regions: List<Region> = [],
  sections: List<Section> = [],
  symbols: List<Symbol> = [],
  references: List<Reference> = [],

  // Whether it records only the reference that first pulled each piece in, and not the others that
  // would keep it there.
  has_only_first_references: Bool = false,
  // The pieces that the linker read, but left with no bytes in memory.
  discarded: Set<Text> = Set(),
  // Each is a piece, and one of its symbols that the linker left out.
  discarded_symbols: Set<(Text, Text)> = Set(),
  spare_copies: SpareCopies = SpareCopies(),
  // The members that --whole-archive included, whether or not anything refers to them.
  whole_members: Set<Text> = Set(),
  // The members that were built for link-time optimization, whose bytes are under other names.
  optimized_members: Set<Text> = Set(),

  // Each is a sentence on a section that couldn't be counted.
  remarks: List<Text> = [],
  guesses: List<Guess> = [],
  failed_assertions: List<FailedAssertion> = [],
}

pub fn MapFile.is_to_discarded_symbol(self, link: Reference) -> Bool {
  @discarded_symbols.has((link.to, link.symbol))
}

pub fn MapFile.has_spare_copy(self, link: Reference) -> Bool {
  @spare_copies.use_of(link.as_spare_copy()) is not none
}

// A reference keeps nothing if its symbol was discarded, or the piece at either end of it.
pub fn MapFile.is_kept(self, link: Reference) -> Bool {
  not @discarded.has(link.from)
    and not @discarded.has(link.to)
    and not @is_to_discarded_symbol(link)
}
