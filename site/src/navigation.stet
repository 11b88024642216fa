// Which tab is showing.

pub table Tab | label: Str {
  memory      | "Memory"
  pieces      | "Pieces"
  symbols     | "Symbols"
  changes     | "Changes"
  source      | "Map file"
}

pub var tab = Tab.memory

pub fn show(chosen: Tab) { @tab = chosen }
