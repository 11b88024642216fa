// Gathers the symbols that are names for the same bytes.
import ./map { Symbol }

pub data Named { piece: Text, address: Int, size: Int }

fn bytes_of(symbol: Symbol) -> Named {
  claim is_name_for(result, symbol)

  Named { piece: symbol.piece, address: symbol.address, size: symbol.size }
}

spec fn is_name_for(row: Named, symbol: Symbol) -> Bool {
  symbol.piece == row.piece and symbol.address == row.address and symbol.size == row.size
}

pub fn group_aliases(symbols: [Symbol]) -> Map<Named, Set<Text>> {
  claim every symbol in symbols {
    result.get(bytes_of(symbol)) is some(names) and names.has(symbol.name)
  }

  // No row is empty, or has a name for any other bytes.
  claim every row, names in result {
    not names.is_empty() and every name in names {
      any symbol in symbols { symbol.name == name and is_name_for(row, symbol) }
    }
  }

  var groups = Map<Named, Set<Text>>()
  for symbol in symbols {
    groups.get_or_insert(bytes_of(symbol), Set()).add(symbol.name)
  }

  groups
}
