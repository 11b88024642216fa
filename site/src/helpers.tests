import test_tabs { BrowserTab, css, open_tab }
import ./findings { Severity }

pub fn drop_map(tab: BrowserTab, name: Str, text: Str) {
  tab.add_file(name, "text/plain", text.bytes)
  tab.drop_files(css("h1"), [name])
}

pub fn open_map(text: Str) -> BrowserTab {
  tab = open_tab("/")
  drop_map(tab, "mine.map", text)
  tab
}

pub fn compare_with(tab: BrowserTab, text: Str) {
  tab.click("Changes")
  tab.add_file("old.map", "text/plain", text.bytes)
  tab.type(css("[role=tabpanel] input[type=file]"), "old.map")
}

// Clicks the archive's checkbox, which marks it or unmarks it.
pub fn toggle_archive(tab: BrowserTab, path: Str) {
  tab.click("Archives")
  tab.click("My own code: {path}")
}

// Each ranked call's symbols, figure and callers.
pub fn ranking(tab: BrowserTab) -> List<Text> {
  tab.texts(css(".call :is(code, b, small)")).chunks(3).map(call => call.join(" | "))
}

// The same without the callers.
pub fn ranked_figures(tab: BrowserTab) -> List<Text> {
  ranking(tab).map(call => "{call.cut_text(" | From ").0}")
}

// Opens Findings, and returns them all, or just those of one severity or that have some words.
pub fn listed_findings(tab: BrowserTab, only: Severity? = none, saying: Str = "") -> List<Text> {
  tab.click("Findings")
  badge: Text = if only is some(severity) { ":has(.badge.{severity.tone})" } else { "" }
  tab.texts(css(".findings li{badge} p")).filter(text => text.contains(saying))
}

// Clicks `share` of the way across a region's strip.
pub fn click_strip(tab: BrowserTab, region: Str, share: F64) {
  strip = "{region} strip"
  tab.point_at(strip, tab.bounding_box(strip).width * share, 10.0)
  tab.pointer_down()
  tab.pointer_up()
}

pub fn click_piece(tab: BrowserTab, name: Str) {
  tab.click("Pieces")
  tab.click(css("tbody tr > :first-child .piece-link", text: name))
}

// Each row of the table that's showing, with " | " between the cells that have text.
pub fn table_rows(tab: BrowserTab) -> List<Text> {
  List.filled_by(
    tab.count(css("tbody tr")),
    i => tab.texts(css("tbody tr:nth-child({i + 1}) > *"))
      .filter(cell => not cell.is_empty())
      .join(" | "),
  )
}

// How each warning on a piece that's still read ends.
pub const proviso = "which goes only with --gc-sections, and only if the script keeps none of it."
