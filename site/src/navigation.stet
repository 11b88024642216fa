// Which tab is showing.

pub table Tab | label: Str {
  memory      | "Memory"
  pieces      | "Pieces"
  archives    | "Archives"
  symbols     | "Symbols"
  changes     | "Changes"
  findings    | "Findings"
  source      | "Map file"
}

pub var tab = Tab.memory

// The line of the map file that a link has led to.
pub var marked_line: Int? = none

pub fn show(chosen: Tab) { @tab = chosen }

// The focus goes to the tab too, which scrolls it into view.
pub fn show_archives() {
  @tab = :archives
  Window.focus("views-tab")
}

pub fn show_line(line: Int) {
  @tab = :source
  @marked_line = line
  Window.scroll_to_row("source", "{line}", -120.0)
}

pub fn unmark_line() { @marked_line = none }
