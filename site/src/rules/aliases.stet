// Gathers the symbols that are names for the same bytes.
import ./map { Symbol }

pub data Named { piece: Text, address: Int, size: Int }

fn bytes_of(symbol: Symbol) -> Named {
  Named { piece: symbol.piece, address: symbol.address, size: symbol.size }
}

pub fn group_aliases(symbols: [Symbol]) -> Map<Named, Set<Text>> {
  claim every symbol in symbols {
    result.get(bytes_of(symbol)) is some(names) and names.has(symbol.name)
  }

  var groups = Map<Named, Set<Text>>()
  for symbol in symbols {
    groups.get_or_insert(bytes_of(symbol), Set()).add(symbol.name)
  }

  groups
}
