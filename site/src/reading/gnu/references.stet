// Reads the two lists of references that GNU ld's map can have.
import ../../rules/map { Reference, Symbol }
import ./listing { Line }

// Each entry is "libc.a(puts.o) main.o (puts)", and is on two lines if the member's name is long.
pub fn read_inclusions(lines: [Line]) -> List<Reference> {
  var references = List<Reference>(), member = ""
  for line in lines {
    text = line.text.replace(" (symbol from plugin)", "")
    words = text.words().list()
    var start = 0
    if not text.starts_with(" ") {
      start = (words.find_where(word => word.ends_with(")")) else continue) + 1
      member = words[..start].join(" ")
    }

    (from, symbol) = split_cause(words[start..]) else continue
    references.push(Reference { from, to: member, symbol, line: line.number })
  }

  references
}

// There's no file if the command line asked for the member. A folder may have brackets of its own,
// as in "Program Files (x86)/".
fn split_cause(words: [Str]) -> (Text, Text)? {
  at = try words.find_where(
    word => word.starts_with("(") and not word.contains(")/") and not word.contains(`)\`)
  )
  if at == 0 { return none }
  bracketed = words[at..].join(" ")
  (words[..at].join(" "), try (try bracketed.strip_prefix("(")).strip_suffix(")"))
}

// The table that --cref adds has a symbol and the piece that defines it, and then a line for each
// piece that uses it. A symbol that nothing defines looks just the same, so only those in `symbols`
// are believed.
pub fn read_cross_references(lines: [Line], symbols: [Symbol]) -> List<Reference> {
  definitions = Map.of(symbols, symbol => ("{symbol.name} {symbol.piece}", symbol))
  var references = List<Reference>(), defined: Symbol? = none
  for line in lines {
    text = line.text.words().list().join(" ")
    if not line.text.starts_with(" ") {
      defined = definitions.get(text)
    } else if defined is some(symbol) {
      references.push(Reference {
        from: text,
        to: symbol.piece,
        symbol: symbol.name,
        line: line.number,
      })
    }
  }

  references
}
