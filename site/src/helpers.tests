import test_tabs { BrowserTab, css, open_tab }

// A map that's small enough to work out by hand. Each byte of ROM is a thousandth of its strip.
pub const small_map = """
  REGIONS
  ROM 0 1000 flash
  RAM 0x1000 200 ram
  SECTIONS
  .text 0 ROM
    0 290 main.o
    290 10 *fill*
    300 100 libc.a(puts.o)
    400 50 libc.a(write.o)
  .table 430 ROM
    430 70 tables.o
  .data 0x1000 RAM from 600 ROM
    0x1000 40 libc.a(write.o)
  .bss 0x1028 RAM
    0x1028 60 main.o
  SYMBOLS
  0 290 main.o main
  300 100 libc.a(puts.o) puts
  300 100 libc.a(puts.o) _puts_r
  0x1000 40 libc.a(write.o) files
  REFERENCES
  main.o main -> libc.a(puts.o) puts
  libc.a(puts.o) puts -> libc.a(write.o) write
  """

// GNU ld linked one firmware four ways, with --gc-sections. Nothing calls debug.o, and only debug.o
// needs big.o. `debug_kept` was told to keep debug.o's function, and `no_cref` is `with_debug`
// without --cref.
pub const with_debug: Str = embed "reading/gnu/with-debug.map"
pub const without_debug: Str = embed "reading/gnu/without-debug.map"
pub const debug_kept: Str = embed "reading/gnu/debug-kept.map"
pub const no_cref: Str = embed "reading/gnu/no-cref.map"

// Linked with `-u _printf_float`, which is in float.o. fmt.o has a weak reference to it.
pub const forced: Str = embed "reading/gnu/forced.map"

// Linked with --whole-archive. The script keeps hook.o, which nothing refers to, and it needs
// dtoa.o.
pub const whole: Str = embed "reading/gnu/whole.map"

// A discarded function in crc.o calls dtoa_hex, a discarded function in dtoa.o. In `dead_first`,
// that call is what pulled dtoa.o in.
pub const dead_symbol: Str = embed "reading/gnu/dead-symbol.map"
pub const dead_first: Str = embed "reading/gnu/dead-first.map"

// `with_debug`, with link-time optimization.
pub const lto: Str = embed "reading/gnu/lto.map"

// main.o calls fmt.o, which needs hook.o, and crc.o. In `brackets` they're in the folders
// "Door (rev B)" and "lib (2) old". In `thin`, crc.o is in a thin archive.
pub const brackets: Str = embed "reading/gnu/brackets.map"
pub const thin: Str = embed "reading/gnu/thin.map"

// All but startup.o is in archives. app/libapp.a and bsp/libbsp.a are the application's own, and
// only libx.a's fmt.o needs the second.
pub const archived: Str = embed "reading/gnu/archived.map"

// The same, but the discarded debug.o calls fmt too.
pub const archived_debug: Str = embed "reading/gnu/archived-debug.map"

// Two archives have one file name, and a member of one name. No piece is outside an archive.
pub const twins: Str = embed "reading/twins.map"

pub fn drop_map(tab: BrowserTab, name: Str, text: Str) {
  tab.add_file(name, "text/plain", text.bytes)
  tab.drop_files(css("h1"), [name])
}

pub fn open_map(text: Str) -> BrowserTab {
  tab = open_tab("/")
  drop_map(tab, "mine.map", text)
  tab
}

pub fn compare_with(tab: BrowserTab, text: Str) {
  tab.click("Changes")
  tab.add_file("old.map", "text/plain", text.bytes)
  tab.type(css("[role=tabpanel] input[type=file]"), "old.map")
}

// Clicks the archive's checkbox, which marks it or unmarks it.
pub fn toggle_archive(tab: BrowserTab, path: Str) {
  tab.click("Archives")
  tab.click("My own code: {path}")
}

// Each ranked call's symbols, figure and callers.
pub fn ranking(tab: BrowserTab) -> List<Text> {
  tab.texts(css(".call :is(code, b, small)")).chunks(3).map(call => call.join(" | "))
}

// Clicks `share` of the way across a region's strip.
pub fn click_strip(tab: BrowserTab, region: Str, share: F64) {
  strip = "{region} strip"
  tab.point_at(strip, tab.bounding_box(strip).width * share, 10.0)
  tab.pointer_down()
  tab.pointer_up()
}

pub fn click_piece(tab: BrowserTab, name: Str) {
  tab.click("Pieces")
  tab.click(css("tbody tr > :first-child .piece-link", text: name))
}

// Each row of the table that's showing, with " | " between the cells that have text.
pub fn table_rows(tab: BrowserTab) -> List<Text> {
  List.filled_by(
    tab.count(css("tbody tr")),
    i => tab.texts(css("tbody tr:nth-child({i + 1}) > *"))
      .filter(cell => not cell.is_empty())
      .join(" | "),
  )
}
