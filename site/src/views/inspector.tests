import test_tabs { css, open_tab }
import ../helpers { click_piece, click_strip, drop_map, open_map, ranked_figures, ranking }
import ../test_maps {
  dead_first, dead_symbol, forced, lto_application, no_cref, small_map, with_debug,
}

with test_tabs

test "a library piece is traced back to the application code that pulled it in" {
  tab = open_tab("/")
  click_strip(tab, "RAM", 0.1)
  expect tab.texts(css("aside h2")) == ["malloc.o"]
  expect tab.texts(css(".chain .piece-link"))
    == ["fault_log.o", "snprintf.o", "vfprintf.o", "dtoa.o", "mprec.o", "malloc.o"]
  expect tab.texts(css(".chain .need"))[..2]
    == ["log_overheat needs snprintf", "snprintf needs _svfprintf_r"]
  tab.click(css(".chain .piece-link", text: "fault_log.o"))
  expect tab.texts(css("aside h2")) == ["fault_log.o"] and tab.count(css(".chain")) == 0
}

test "a piece's initialized variables show in both memories" {
  tab = open_map(small_map)
  click_strip(tab, "ROM", 0.41)
  expect tab.texts(css(".footprint dd")) == ["90 bytes", "40 bytes"]
  expect tab.texts(css(".places li > *"))
    == ["ROM .text", "50 bytes", "ROM .data (initial values)", "40 bytes", "RAM .data", "40 bytes"]
  expect tab.count(css(".chosen")) == 3
  expect tab.count(css(".dimmed")) == 1  // Only tables.o is off the chain.
  tab.click("RAM .data")
  expect tab.texts(css(".in-view")) == ["0x00000000–0x000003e7", "0x00001000–0x0000103f"]
}

test "a piece that the application doesn't reach says so, and lists what does need it" {
  tab = open_map(small_map.replace("main.o main ->", "# "))
  click_strip(tab, "ROM", 0.41)
  expect tab.count(css(".no-chain")) == 1 and tab.count(css(".chain")) == 0
  expect tab.texts(css(".users li > *")) == ["puts.o", "puts needs write"]
}

test "a second reason is listed beside the chain" {
  tab = open_map(small_map + "\ntables.o -> libc.a(puts.o) _puts_r")
  click_strip(tab, "ROM", 0.35)
  expect tab.texts(css(".chain .piece-link")) == ["main.o", "puts.o"]
  expect tab.texts(css(".chain small")) == ["in the application", "in libc.a"]
  expect tab.texts(css(".users li > *")) == ["tables.o", "needs _puts_r"]
}

test "an overlap names each piece that claims it" {
  tab = open_map(small_map)
  click_strip(tab, "ROM", 0.44)
  expect tab.texts(css("aside h2")) == ["Overlap: 20 bytes"]
  expect tab.texts(css(".claimants span")) == ["write.o in .text", "tables.o in .table"]
  expect tab.texts(css(".claimants code")) == ["0x00000190–0x000001c1", "0x000001ae–0x000001f3"]
  tab.click("Zoom to these bytes")
  expect tab.texts(css(".in-view"))[0] == "0x000001a8–0x000001c7"
}

test "padding, a gap and free space are each explained, and list no piece" {
  (share, heading, addresses, meaning) = each(
    (
      0.295,
      "Padding: 10 bytes",
      "0x00000122–0x0000012b",
      "The linker filled these bytes, usually so that what follows is aligned.",
    ),
    (
      0.55,
      "Gap: 100 bytes",
      "0x000001f4–0x00000257",
      "Nothing is here, but something lies beyond. To use these bytes, something has to be moved into them.",
    ),
    (
      0.8,
      "Free: 360 bytes",
      "0x00000280–0x000003e7",
      "Nothing is placed from here to the end of the region.",
    ),
  )

  tab = open_map(small_map)
  click_strip(tab, "ROM", share)
  expect tab.texts(css("aside :is(h2, p)"))
    == [heading, "ROM, {addresses}", meaning, "Zoom to these bytes"]
  expect tab.count(css(".claimants li")) == 0
}

test "Escape, the close button and a new file each clear the choice" {
  tab = open_map(small_map)
  click_strip(tab, "ROM", 0.35)
  match each("key", "button", "file") {
    "key" => tab.press("escape")
    "button" => tab.click("Close the explanation")
    else => drop_map(tab, "next.map", small_map)
  }

  expect tab.count(css(".chain, .chosen, .dimmed")) == 0
}

test "a drag chooses nothing" {
  tab = open_map(small_map)
  tab.point_at("ROM strip", 20.0, 10.0)
  tab.pointer_down()
  tab.point_at("ROM strip", 120.0, 10.0)
  tab.pointer_up()
  expect tab.count(css(".has-choice")) == 0
}

test "a discarded piece is marked among the others that need a piece" {
  tab = open_map(with_debug)
  click_piece(tab, "dtoa.o")
  expect tab.texts(css(".users li > *")) == ["big.o discarded", "needs dtoa"]

  // The saving's warning comes first.
  expect tab.texts(css("aside .discarded")) == ["debug.o discarded", "big.o discarded"]
}

test "a discarded piece says so, and neither promises a saving nor is said to be kept" {
  tab = open_map(with_debug)
  click_piece(tab, "big.o")
  expect tab.texts(css("aside :is(h2, p)")) == [
    "big.o discarded",
    "Library piece libx.a(big.o)",
    "The linker discarded big.o, so none of its bytes are in memory.",
  ]

  expect tab.is_visible("Why the linker read it") and not tab.is_visible("Why it's here")
  expect tab.texts(css(".chain .discarded"))
    == ["debug.o discarded", "big discarded", "big.o discarded"]
  tab.click(css(".chain .piece-link", text: "debug.o"))
  expect tab.texts(css("aside :is(h2, p)")) == [
    "debug.o discarded",
    "Application piece debug.o",
    "The linker discarded debug.o, so none of its bytes are in memory.",
  ]
}

test "a call that's ranked promises nothing for a discarded piece beyond it" {
  tab = open_map(with_debug.replace("debug.o (big)", "libx.a(crc.o) (big)").cut_text("Cross").0)
  click_piece(tab, "big.o")
  expect tab.texts(css(".chain .piece-link")) == ["main.o", "crc.o", "big.o"]
  expect tab.count(css(".without")) == 0
}

test "a kept piece that refers to a discarded one isn't listed under Needed by" {
  tab = open_map(with_debug.replace("debug.o (big)", "debug.o (big)\n    libx.a(crc.o) (big)"))
  click_piece(tab, "big.o")
  expect tab.is_visible("Also named by") and tab.texts(css(".users .piece-link")) == ["crc.o"]
}

test "a piece whose only chain has a discarded piece shows it, and promises no saving" {
  tab = open_map(no_cref)
  expect ranked_figures(tab) == ["crc | 267 bytes"]
  click_piece(tab, "dtoa.o")
  expect tab.texts(css(".chain .piece-link")) == ["debug.o", "fmt.o", "dtoa.o"]
  expect tab.texts(css("aside .discarded")) == ["debug.o discarded"]
  expect tab.texts(css("aside section p")) == [
    "Discarded code keeps nothing, so the map doesn't record what keeps dtoa.o. Link with --cref to record every reference.",
  ]

  click_piece(tab, "crc.o")
  expect tab.count(css(".unknown-keeper")) == 0 and tab.count(css(".without")) == 1
}

test "a chain that passes through a discarded piece promises no saving" {
  tab = open_map(
    no_cref
      .replace("debug.o (big)", "libx.a(crc.o) (big)")
      .replace("debug.o (fmt)", "libx.a(big.o) (fmt)")
  )
  expect ranking(tab) == ["crc | 267 bytes | From main.o · 1 piece"]
  click_piece(tab, "fmt.o")
  expect tab.texts(css(".chain .piece-link")) == ["main.o", "crc.o", "big.o", "fmt.o"]
  expect tab.count(css(".unknown-keeper")) == 1 and tab.count(css(".without")) == 0
}

test "--cref isn't advised for a map that has its table" {
  tab = open_map(with_debug.replace("{" ".repeat(50)}log.o\n", ""))
  click_piece(tab, "fmt.o")
  expect tab.texts(css("aside section p")) == [
    "Discarded code keeps nothing, so the map doesn't record what keeps fmt.o. The linker may have been told to keep it.",
  ]
}

test "a chain may begin at the link command, and then promises no saving" {
  tab = open_map(forced)
  click_piece(tab, "dtoa.o")
  expect tab.texts(css(".chain li > *")) == [
    "link command",
    "needs _printf_float",
    "float.o in libx.a",
    "needs dtoa",
    "dtoa.o in libx.a",
  ]
  expect tab.texts(css(".chain .piece-link")) == ["float.o", "dtoa.o"]
  expect tab.texts(css("aside section p"))
    == ["The option -u, or ENTRY or EXTERN in the linker script, asks for _printf_float."]
  click_piece(tab, "float.o")
  expect tab.is_visible("Also needed by")
  expect tab.texts(css(".users li > *")) == ["fmt.o", "needs _printf_float"]
}

test "the link command wins a tie with the application" {
  tab = open_map(forced.replace("log.o (fmt)", "(fmt)"))
  click_piece(tab, "fmt.o")
  expect tab.texts(css(".chain li > *")) == ["link command", "needs fmt", "fmt.o in libx.a"]
  expect tab.texts(css(".users li > *")) == ["log.o", "needs fmt"]
  expect tab.count(css(".without")) == 0
}

test "a reference to a discarded symbol is off the chain, and only the symbol is marked" {
  tab = open_map(each(dead_symbol, dead_first))
  click_piece(tab, "dtoa.o")
  expect tab.texts(css(".chain .piece-link")) == ["log.o", "fmt.o", "dtoa.o"]
  expect tab.texts(css(".users li > *")) == ["crc.o", "needs dtoa_hex discarded"]

  // The saving's warning has that reference too.
  expect tab.texts(css(".discarded")) == ["dtoa_hex discarded", "dtoa_hex discarded"]
}

test "a chain has a discarded symbol as a last resort, and then promises no saving" {
  tab = open_map(dead_first.cut_text("Cross").0)
  click_piece(tab, "dtoa.o")
  expect tab.texts(css(".chain .piece-link")) == ["main.o", "crc.o", "dtoa.o"]
  expect tab.texts(css(".chain .need")) == ["needs crc", "needs dtoa_hex discarded"]
  expect tab.count(css(".unknown-keeper")) == 1 and tab.count(css(".without")) == 0
}

test "the plugin's mark is part of no name, whichever piece is clicked" {
  tab = open_map(lto_application)
  for piece in ["fmt.o", "dtoa.o", "crc.o", "big.o", "fw.ltrans0.ltrans.o", "linker script"] {
    click_piece(tab, piece)
    expect not tab.screen().contains("plugin") and tab.count(css("[title*=plugin]")) == 0
  }
}
