// Reads the two lists of references that GNU ld's map can have.
import ../../rules/map { Reference, link_command }
import ../../rules/pieces { last_brackets }
import ./listing { Input, Line, Output }

// ld pads a member's name to this width. One that leaves no room for two spaces has a line to
// itself.
const member_width = 30

// ld writes this in place of a request's symbol, though it's neither a request nor a reference.
const whole_archive = "--whole-archive"

// A reference as one line of either list has it. If it `is_from_stand_in`, `from` may lack its
// archive's name.
pub data Mention {
  from: Text,
  to: Text,
  symbol: Text,
  line: Int = 0,
  is_from_stand_in: Bool = false,
}

pub fn Mention.is_whole_archive(self) -> Bool { @symbol == whole_archive }

pub fn Mention.reference_from(self, take piece: Text) -> Reference {
  Reference { from: piece, to: @to, symbol: @symbol, line: @line }
}

fn mention_on(line: Line, take from: Text, take to: Text, take symbol: Text) -> Mention {
  Mention { from, to, symbol, line: line.number, is_from_stand_in: line.has_stand_in }
}

// Each entry is "libc.a(puts.o)   main.o (puts)". A name may have spaces and brackets of its own,
// as in "Door (rev B)/main.o", and a thin archive's member has no brackets at all.
pub fn read_inclusions(lines: [Line]) -> List<Mention> {
  var mentions = List<Mention>(), member = ""
  for line in lines {
    var cause = single_spaced(line.text)
    if not line.text.starts_with(" ") {
      (first, second) = split_columns(line.text) else (line.text[..], "")
      cause = single_spaced(second)

      // With no cause beside it, the whole line is the member's name.
      member = single_spaced(if split_cause(cause) is none { line.text } else { first })
    }

    (from, symbol) = split_cause(cause) else continue
    mentions.push(mention_on(line, from, member, symbol))
  }

  mentions
}

// The columns are out of line if a name was in some old encoding.
fn split_columns(text: Str) -> (Str, Str)? {
  is_in_line = text.get(member_width - 2) == ' ' and text.get(member_width - 1) == ' '
  at = if is_in_line { member_width } else { try text.bytes.find_bytes("  ") }
  (text[..at], text[at..])
}

// Returns who asked for the member, and by which symbol. There's no file if the link command did.
fn split_cause(cause: Str) -> (Text, Text)? {
  at = try last_brackets(cause)
  from: Text = if at == 0 { link_command } else { try cause[..at].strip_suffix(" ") }
  (from, cause[at + 1..cause.size - 1])
}

fn single_spaced(text: Str) -> Text { text.words().list().join(" ") }

pub data Definition { symbol: Text, piece: Text, is_discarded: Bool = false }

// Which piece defines each symbol, as far as the map shows. The listing leaves out a discarded
// symbol, but that may have pulled a member in, or have a section named after it.
pub fn find_definitions(
  listed: [Output],
  discarded: [Input],
  inclusions: [Mention],
) -> List<Definition> {
  var placed = List<Definition>()
  for output in listed {
    for input in output.inputs {
      piece = input.piece else continue
      placed += input.labels.map(label => Definition { symbol: label.name, piece })
    }
  }

  placed_symbols = Set.of(placed.map(it => it.symbol))
  implied = inclusions.map(it => Definition { symbol: it.symbol, piece: it.to })
    + discarded.flat_map(discarded_definitions)
  placed + implied.filter(it => not placed_symbols.has(it.symbol))
}

// -ffunction-sections and -fdata-sections give names such as ".text.puts". Either half may have
// dots of its own, as in ".text.unlikely.puts" and ".text.puts.lto_priv.0".
pub fn discarded_definitions(input: Input) -> List<Definition> {
  piece = input.piece else return []
  var definitions = List<Definition>()
  for at in 1..input.name.size {
    if input.name[at] != '.' { continue }
    definitions.push(Definition { symbol: input.name[at + 1..], piece, is_discarded: true })
  }

  definitions
}

// The table that --cref adds has a symbol, the pieces that define it and then those that use it, a
// piece to a line. A symbol that nothing defines looks just the same, so only `definitions` are
// believed.
pub fn read_cross_references(lines: [Line], definitions: [Definition]) -> List<Mention> {
  known = Map.of(definitions, it => ("{it.symbol} {it.piece}", it))
  var mentions = List<Mention>(), symbol = "", defined: Definition? = none
  for line in lines {
    text = single_spaced(line.text)
    if not line.text.starts_with(" ") {
      symbol = first_column(line.text)
      defined = known.get(text)
    } else if known.get("{symbol} {text}") is some(definition) {
      defined = definition
    } else if defined is some(definition) {
      mentions.push(mention_on(line, text, definition.piece, definition.symbol))
    }
  }

  mentions
}

// The piece on a line of that table.
pub fn piece_named(line: Line) -> Text {
  symbol: Str = if line.text.starts_with(" ") { "" } else { first_column(line.text) }
  single_spaced(line.text[symbol.size..])
}

// A name that fills its column has just one space after it.
fn first_column(text: Str) -> Str {
  if text.contains("  ") { text.cut_text("  ").0 } else { text.cut_last(' ').0 }
}

expect first_column(each("level   My Project/main.o", "level main.o")) == "level"
