import test_tabs { css, open_tab }
import ../helpers {
  click_piece, drop_map, listed_findings, open_map, ranked_figures, ranking, toggle_archive,
}
import ../test_maps {
  brackets_in_folders, constructor, dead_first, dead_symbol, debug_kept, forced, inline, inner_dead,
  lto_application, lto_both, lto_member, no_cref, small_map, thin_archive, weak_handler, weak_late,
  weak_whole, whole_archive, whole_kept, with_debug, without_debug,
}

with test_tabs

const proviso = "which goes only with --gc-sections, and only if the script keeps none of it."

test "the sample's costliest call comes first, and covers the overflow" {
  tab = open_tab("/")
  expect tab.texts(css(".call code"))[..3] == ["snprintf", "can_tp_send", "sqrtf"]
  expect tab.texts(css(".call b"))[..3] == ["21,732 bytes", "2,248 bytes", "848 bytes"]
  expect tab.texts(css(".call small"))[0] == "From fault_log.o · 11 pieces"
  tab.click(css(".call code", text: "snprintf"))
  expect tab.texts(css(".without p")) == [
    "If fault_log.o stopped using snprintf, 11 pieces would go, and free 21,732 bytes of flash and 1,448 bytes of working memory.",
    "That covers FLASH's overflow of 1,236 bytes.",
  ]
}

test "a smaller call says how far short it falls" {
  tab = open_tab("/")
  tab.click(css(".call code", text: "sqrtf"))
  expect tab.texts(css(".without p"))[1] == "That's 388 bytes short of FLASH's overflow."
}

test "a piece that a library also needs saves nothing" {
  tab = open_tab("/")
  tab.click(css(".call code", text: "memcpy"))
  expect tab.texts(css(".without p")) == [
    "If startup.o stopped using memcpy, nothing would be freed.",
    "memcpy.o would stay, since other code needs it too.",
  ]
}

test "calls are priced in working memory when that's what ran out" {
  tab = open_map(small_map.replace("200 ram", "60 ram"))
  expect tab.texts(css(".call b")) == ["40 bytes"]
  tab.click(css(".call"))
  expect tab.texts(css(".without p"))[1] == "That covers RAM's overflow of 40 bytes."
}

test "a map with no references says so" {
  tab = open_map("REGIONS\nROM 0 1K flash")
  expect tab.is_visible("This map records no references from the application to a library.")
}

test "each call's bar is in proportion to what it frees" {
  bars = open_tab("/").bounding_boxes(css(".meter i"))
  expect (bars[1].width / bars[0].width - 2248.0 / 21732.0).abs() < 0.001
}

test "all that would go with a call stays bright on the strips" {
  tab = open_map(small_map)
  tab.click(css(".call"))
  expect tab.count(css(".look-library.dimmed")) == 0
    and tab.count(css(".look-application.dimmed")) == 1
}

test "bytes that are freed in another region don't count toward an overflow" {
  regions = "0 420 flash\nSPARE 600 100 flash"
  tab = open_map(
    small_map
      .replace("0 1000 flash", regions)
      .replace("600 ROM", "600 SPARE")
      .replace("430 70", "430 145")
  )
  tab.click(css(".call"))

  // ROM is 155 bytes over. The two pieces have 150 there, of which tables.o also has 20.
  expect tab.texts(css(".without p"))[1] == "That's 25 bytes short of ROM's overflow."
}

test "discarded code plays no part in the ranked calls" {
  (text, freed) = each((with_debug, "at most 2,127 bytes"), (without_debug, "2,127 bytes"))
  tab = open_map(text)
  expect tab.texts(css("h1")) == ["FLASH seems to overflow by 760 bytes"]
  expect tab.texts(css(".sum"))[2] == "2,747 used + 57 padding + 4 in gaps = 2,048 bytes + 760 over"
  expect ranking(tab)
    == ["fmt | {freed} | From log.o · 2 pieces", "crc | 267 bytes | From main.o · 1 piece"]
}

test "a piece would go with the call, though discarded code needs it too" {
  tab = open_map(with_debug)
  click_piece(tab, "dtoa.o")
  expect tab.texts(css(".chain .piece-link")) == ["log.o", "fmt.o", "dtoa.o"]
  expect tab.texts(css(".without p")) == [
    "If log.o stopped using fmt, 2 pieces would go, and free at most 2,127 bytes of flash and 200 bytes of working memory.",
    "That may cover FLASH's overflow of 760 bytes.",
    "Since debug.o discarded needs fmt, the linker would still read fmt.o, {proviso}",
  ]

  drop_map(tab, "next.map", without_debug)
  tab.click(css(".call code", text: "fmt"))
  expect tab.texts(css(".without p"))[1..] == ["That covers FLASH's overflow of 760 bytes."]
}

test "the references of a partly discarded piece all count" {
  tab = open_map(debug_kept)
  expect tab.texts(css("h1")) == ["FLASH seems to overflow by 4,424 bytes"]
  expect ranked_figures(tab) == ["big | 3,620 bytes", "crc | 267 bytes", "fmt | 109 bytes"]
}

test "a piece with no bytes under its own name counts, unless it's listed as discarded" {
  tab = open_map(no_cref.replace("debug.o (fmt)", "ui.o (symbol from plugin) (fmt)"))
  expect ranking(tab)[0] == "fmt | 2,127 bytes | From ui.o · 2 pieces"
}

test "a map whose library calls were all discarded says so" {
  tab = open_map(no_cref.replace("main.o (crc)", "debug.o (crc)"))
  expect tab.is_visible("Every library call that this map records was discarded.")
}

test "no call frees what the link command requested, and a request isn't ranked" {
  tab = open_map(forced)
  expect tab.texts(css("h1")) == ["FLASH seems to overflow by 792 bytes"]
  expect tab.texts(css(".sum"))[2]
    == "2,765 used + 59 padding + 16 in gaps = 2,048 bytes + 792 over"
  expect ranking(tab)
    == ["crc | 267 bytes | From main.o · 1 piece", "fmt | 112 bytes | From log.o · 1 piece"]
  click_piece(tab, "fmt.o")
  expect tab.texts(css(".without p"))[1] == "That's 680 bytes short of FLASH's overflow."
}

test "a call to a requested piece frees nothing, and no library is blamed for that" {
  tab = open_map(forced.replace("log.o (fmt)", "(fmt)"))
  expect ranking(tab)[1..] == ["fmt | 0 bytes | From log.o · the link command asks for it too"]
}

test "a map whose only references are requests has no library calls" {
  tab = open_map(
    forced.replace("log.o (fmt)", "(fmt)").replace("main.o (crc)", "(crc)").cut_text("Cross").0
  )
  expect tab.is_visible("This map records no references from the application to a library.")
}

test "what an unexplained piece needs would stay" {
  tab = open_map(whole_archive)
  expect ranked_figures(tab) == ["crc | at most 267 bytes", "fmt | at most 109 bytes"]
  click_piece(tab, "dtoa.o")
  expect tab.texts(css(".chain .piece-link")) == ["log.o", "fmt.o", "dtoa.o"]
  expect tab.texts(css(".without p"))[1..] == [
    "dtoa.o would stay, since other code needs it too.",
    "That's 683 bytes short of FLASH's overflow.",
    "Since --whole-archive included it, the linker would still read fmt.o, {proviso}",
  ]

  click_piece(tab, "hook.o")
  expect tab.count(css(".no-chain")) == 1 and not tab.screen().contains("link command")
}

test "an unexplained piece keeps what it needs only if it's charged some bytes" {
  (size, freed) = each((80, "20 bytes"), (0, "60 bytes"))
  text = """
    REGIONS
    FLASH 0 1K flash
    SECTIONS
    .text 0 FLASH
      0 10 main.o
      10 20 l.a(a.o)
      30 40 l.a(b.o)
      70 {size} l.a(c.o)
    REFERENCES
    main.o -> l.a(a.o) a
    l.a(a.o) -> l.a(b.o) b
    l.a(c.o) -> l.a(b.o) b
    """
  expect ranked_figures(open_map(text)) == ["a | {freed}"]
}

test "a reference to a discarded symbol keeps nothing" {
  (text, overflow) = each((dead_symbol, 760), (dead_first, 744))
  tab = open_map(text)
  expect tab.texts(css("h1")) == ["FLASH seems to overflow by {overflow} bytes"]
  expect ranking(tab) == [
    "fmt | at most 2,127 bytes | From log.o · 2 pieces",
    "crc | 267 bytes | From main.o · 1 piece",
  ]
  click_piece(tab, "dtoa.o")
  expect tab.texts(css(".without p"))[1..] == [
    "That may cover FLASH's overflow of {overflow} bytes.",
    "Since crc.o needs dtoa_hex discarded, the linker would still read dtoa.o, {proviso}",
  ]
}

test "a call to a discarded symbol isn't ranked" {
  tab = open_map(dead_symbol + "dtoa_hex  libx.a(dtoa.o)\n    main.o")
  expect ranked_figures(tab) == ["fmt | at most 2,127 bytes", "crc | 267 bytes"]
}

test "link-time optimization hides no caller" {
  expect ranking(open_map(lto_application)) == [
    "fmt | at most 2,139 bytes | From debug.o, fw.ltrans0.ltrans.o and log.o · 2 pieces",
    "crc | 267 bytes | From main.o and fw.ltrans0.ltrans.o · 1 piece",
  ]
}

test "brackets in a folder's name make up no call" {
  expect ranking(open_map(brackets_in_folders))
    == ["fmt | 521 bytes | From main.o · 2 pieces", "crc | 11 bytes | From main.o · 1 piece"]
}

test "a call into a thin archive isn't taken for one to the member before it" {
  expect ranking(open_map(thin_archive)) == ["fmt | 521 bytes | From main.o · 2 pieces"]
}

test "bytes that another piece would still have aren't said to be freed" {
  text = """
    REGIONS
    FLASH 0 100 flash
    SECTIONS
    .text 0 FLASH
      0 10 main.o
      10 100 l.a(memcpy.o)
      15 95 l.a(memmove.o)
    REFERENCES
    main.o -> l.a(memcpy.o) memcpy
    main.o -> l.a(memmove.o) memmove
    """
  tab = open_map(text)
  expect ranked_figures(tab) == ["memcpy | 5 bytes", "memmove | 0 bytes"]
  tab.click(css(".call code", text: "memcpy"))
  expect tab.texts(css(".without p"))[1] == "That's 5 bytes short of FLASH's overflow."
}

test "bytes that would only widen a gap aren't promised to cover an overflow" {
  text = """
    REGIONS
    FLASH 0 1K flash
    SECTIONS
    .text 0 FLASH
      0 40 main.o
      40 521 l.a(fmt.o)
    .cal 0x300 FLASH
      0x300 300 cal.o
    REFERENCES
    main.o -> l.a(fmt.o) fmt
    """
  tab = open_map(text)
  tab.click(css(".call"))
  expect tab.texts(css(".without p"))[1]
    == "That covers FLASH's overflow of 44 bytes only if what's at 0x00000300 can move down."
}

test "two callers with one file name are both named" {
  calls = "door/log.o -> libc.a(puts.o) puts\nseat/log.o -> libc.a(puts.o) puts"
  tab = open_map("{small_map}\n{calls}")
  expect tab.texts(css(".call small")) == ["From main.o, door/log.o and seat/log.o · 2 pieces"]
}

test "a saving isn't promised if --whole-archive included a piece that would go" {
  tab = open_map(whole_kept)
  expect tab.texts(css("h1")) == ["FLASH overflows by 464 bytes"]
  expect ranked_figures(tab) == ["fmt | at most 2,118 bytes", "crc | 267 bytes"]
  click_piece(tab, "dtoa.o")
  expect tab.texts(css(".without p")) == [
    "If log.o stopped using fmt, 2 pieces would go, and free at most 2,118 bytes of flash and 200 bytes of working memory.",
    "That may cover FLASH's overflow of 464 bytes.",
    "Since --whole-archive included it, the linker would still read fmt.o, {proviso}",
  ]

  click_piece(tab, "crc.o")
  expect tab.texts(css(".without p")) == [
    "If main.o stopped using crc, 1 piece would go, and free 267 bytes of flash and 0 bytes of working memory.",
    "That's 197 bytes short of FLASH's overflow.",
  ]
}

test "nor if discarded code refers to one" {
  tab = open_map(constructor)
  expect tab.texts(css("h1")) == ["FLASH overflows by 472 bytes"]
  expect ranking(tab)[0] == "fmt | at most 2,146 bytes | From log.o · 2 pieces"
  click_piece(tab, "dtoa.o")
  expect tab.texts(css(".chain .piece-link")) == ["log.o", "fmt.o", "dtoa.o"]
  expect tab.texts(css(".without p"))[1..] == [
    "That may cover FLASH's overflow of 472 bytes.",
    "Since debug.o discarded needs fmt, the linker would still read fmt.o, {proviso}",
  ]

  expect tab.texts(css(".without .discarded .piece-link")) == ["debug.o"]
}

test "a saving that needs a section to move isn't said to cover an overflow either" {
  table_of_calibration = ".cal 0x08000e00 0x10\n .cal 0x08000e00 0x10 main.o"
  tab = open_map(whole_kept.replace("/DISCARD/", table_of_calibration))
  tab.click(css(".call code", text: "fmt"))
  expect tab.texts(css(".without p"))[1]
    == "That may cover FLASH's overflow of 528 bytes, but only if what's at 0x08000e00 can move down."
}

test "a saving is promised if the discarded code would go with it" {
  tab = open_map(inner_dead)
  expect ranked_figures(tab) == ["fmt | 2,118 bytes", "crc | 267 bytes"]
  click_piece(tab, "dtoa.o")
  expect tab.texts(css(".without p")) == [
    "If log.o stopped using fmt, 2 pieces would go, and free 2,118 bytes of flash and 200 bytes of working memory.",
    "That covers FLASH's overflow of 464 bytes.",
  ]
}

test "a request for a discarded symbol has the linker read its piece too" {
  tab = open_map(dead_first.replace("libx.a(crc.o) (dtoa_hex)", "(dtoa_hex)"))
  tab.click(css(".call code", text: "fmt"))
  expect tab.texts(css(".still-read")) == [
    "Since link command needs dtoa_hex discarded, the linker would still read dtoa.o, {proviso}",
  ]
}

test "so does discarded code that's a --whole-archive member, or that a piece which stays names" {
  tab = open_map(
    each(
      inner_dead.replace("libh.a(fmt.o) (hex)", "(--whole-archive)"),
      inner_dead.replace("libh.a(fmt.o) (hex)", "libh.a(crc.o) (hex)"),
    )
  )
  tab.click(css(".call code", text: "fmt"))
  expect tab.texts(css(".still-read"))
    == ["Since hex.o discarded needs dtoa, the linker would still read dtoa.o, {proviso}"]
}

fn copy_warning(copies: Str) -> Text {
  "The linker would bring back {copies}, which it now discards, so less may be freed."
}

test "a default handler isn't blamed for a piece, and the call that pulled it in is" {
  tab = open_map(weak_handler)
  expect ranking(tab) == ["log_init | at most 2,050 bytes | From main.o · 2 pieces"]
  freed = "2 pieces would go, and free at most 2,050 bytes of flash and 4 bytes of working memory."
  rest: List<Text> = [
    "That may cover FLASH's overflow of 1,104 bytes.",
    copy_warning("startup.o's uart_irq"),
  ]

  tab.click("Add log_init to the total")
  expect tab.texts(css(".ranking p")) == ["Without this call, {freed}"] + rest
  click_piece(tab, "uart.o")
  expect tab.texts(css(".chain .piece-link")) == ["main.o", "log.o", "uart.o"]
  expect tab.texts(css(".chain .need")) == ["needs log_init", "needs uart_init"]
  expect tab.texts(css(".without p")) == ["If main.o stopped using log_init, {freed}"] + rest
}

test "a default handler still counts if no other chain reaches its piece" {
  tab = open_map(weak_whole)
  expect ranking(tab) == ["uart_irq | at most 2,024 bytes | From startup.o · 1 piece"]
  tab.click(css(".call"))
  expect tab.texts(css(".without p"))[1..] == [
    "That may cover FLASH's overflow of 1,040 bytes.",
    "Since --whole-archive included it, the linker would still read uart.o, {proviso}",
  ]
}

test "or if the map shows no copy of it" {
  expect ranking(
    open_map(
      weak_handler.replace(" .text.uart_irq\n                0x0000000000000000 ", " .text 0x0 ")
    )
  )
    == [
      "log_init | 5 bytes | From main.o · 1 piece",
      "uart_irq | 0 bytes | From startup.o · a library needs it too",
    ]
}

test "a library's own copy holds back no saving either, and is named though no reference shows it" {
  (text, call, copy_name) = each(
    (inline, "can(int) | at most 2,025 bytes | From main.o · 1 piece", "lin.o's clamp(int)"),
    (weak_late, "a | at most 2,036 bytes | From main.o · 1 piece", "b.o's hook"),
  )

  tab = open_map(text)
  expect ranking(tab)[0] == call and not ranking(tab)[1].contains("at most")
  tab.click(css(".ranked:first-child .call"))
  expect tab.texts(css(".without p"))[1..]
    == ["That may cover FLASH's overflow of 1,072 bytes.", copy_warning(copy_name)]
}

test "a copy doesn't come back if its own piece goes too" {
  tab = open_map(inline)
  tab.click("Add can(int) to the total")
  tab.click("Add lin(int) to the total")
  expect tab.texts(css(".ranking p"))[1..] == ["That covers FLASH's overflow of 1,072 bytes."]
}

test "a discarded function that only shares a symbol's name raises no doubt, if the table shows that" {
  is_listed = "\n                                                  startup.o\nv "
  expect ranking(open_map(weak_handler.replace(is_listed, "\nv ")))
    == ["log_init | 2,050 bytes | From main.o · 2 pieces"]
  expect ranking(open_map(weak_handler.cut_text("Cross Reference").0))
    == ["log_init | at most 2,050 bytes | From main.o · 2 pieces"]
}

test "a map whose only library calls are default handlers' says so" {
  tab = open_map(weak_whole.replace("(--whole-archive)", "(uart_irq)"))
  expect tab.is_visible(
    "The application has its own copy of each library symbol that it refers to."
  )
}

test "a copy that no reference records raises no doubt in a firmware that fits" {
  (text, call) = each((weak_late, "a | 2,036 bytes"), (inline, "can(int) | at most 2,025 bytes"))
  tab = open_map(text.replace("0x0000000000000400 xr", "0x0000000000001000 xr"))
  expect ranking(tab)[0] == "{call} | From main.o · 1 piece"
}

fn untold(members: Str) -> Text {
  "Link-time optimization moved the bytes of {members} into the optimizer's files."
}

test "the map can't tell what a call to an optimized member costs" {
  tab = open_map(lto_both)
  expect tab.texts(css("h1")) == ["FLASH overflows by 1,008 bytes"]
  expect ranking(tab) == ["big | can't tell | From main.o · 1 piece"]
  going = "1 piece would go, but the map can't tell what would be freed."
  tab.click("Add big to the total")
  expect tab.texts(css(".ranking p")) == ["Without this call, {going}", untold("big.o")]
  tab.click(css(".call"))
  expect tab.texts(css(".without p")) == ["If main.o stopped using big, {going}", untold("big.o")]
  expect listed_findings(tab, only: :warning, saying: "-flto") == [
    "The bytes of library members that were built for link-time optimization are shown under the optimizer's files. This map has 1 of them: big.o. Link without -flto to see what each takes.",
  ]
}

test "there's no such warning if only the application was optimized" {
  expect listed_findings(open_map(lto_application), saying: "-flto").is_empty()
}

test "an optimized member's call is ranked last, and what it needs is the optimizer's file's call" {
  tab = open_map(lto_member)
  expect ranking(tab) == [
    "dtoa | 2,011 bytes | From fw.ltrans0.ltrans.o · 1 piece",
    "fmt | can't tell | From main.o · 1 piece",
  ]

  tab.click("Add dtoa to the total")
  expect tab.texts(css(".ranking p")) == [
    "Without this call, 1 piece would go, and free 2,011 bytes of flash and 0 bytes of working memory.",
  ]
  tab.click("Add fmt to the total")
  expect tab.texts(css(".ranking p")) == [
    "Without these 2 calls, 2 pieces would go, but the map can't tell what would be freed.",
    untold("fmt.o"),
  ]

  click_piece(tab, "dtoa.o")
  expect tab.texts(css(".origin > div")) == ["fw.ltrans0.ltrans.o in the application"]
  expect not tab.texts(css("aside"))[0].contains("fmt.o")
}

test "a call that has no figure comes after one that frees nothing" {
  text = lto_member.replace(
    "libx.a(dtoa.o)                fmt.o (symbol from plugin)",
    "libx.a(dtoa.o)  ",
  )
  expect ranked_figures(open_map(text)) == ["dtoa | 0 bytes", "fmt | can't tell"]
}

test "without a cross reference table, the member is still known, and keeps its reference" {
  tab = open_map(lto_member.cut_text("Cross Reference").0)
  expect ranking(tab) == ["fmt | can't tell | From main.o · 2 pieces"]
  click_piece(tab, "dtoa.o")
  expect tab.texts(css(".chain li > div"))
    == ["main.o in the application", "fmt.o in libx.a", "dtoa.o in libx.a"]
}

test "an optimized member that's marked as one's own is a caller, as a loose file is" {
  tab = open_map(lto_member.replace("libx.a(dtoa.o)", "liby.a(dtoa.o)"))
  toggle_archive(tab, "libx.a")
  expect ranking(tab) == ["dtoa | 2,011 bytes | From fmt.o and fw.ltrans0.ltrans.o · 1 piece"]
  expect listed_findings(tab, saying: "-flto").is_empty()
}

test "a loose file that has the member's name keeps its own references" {
  // It's optimized too, or else has sections and no mark.
  text = each(
    lto_member.replace("LOAD main.o", "LOAD main.o\nLOAD fmt.o"),
    lto_member.replace("LOAD main.o", "LOAD fmt.o").replace(" main.o", " fmt.o")
      + "dtoa  libx.a(dtoa.o)\n    fmt.o",
  )
  expect ranking(open_map(text))[0].contains("fmt.o")
}

test "a plain member isn't taken for an optimized file that has its name" {
  tab = open_map(lto_application.replace("log.o", "crc.o"))
  expect ranking(tab)[1].starts_with("crc | 267 bytes")
    and listed_findings(tab, saying: "-flto").is_empty()
}
