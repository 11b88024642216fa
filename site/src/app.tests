import test_tabs { css, open_tab, wait }
import ./helpers { click_piece, drop_map, open_map, ranking, table_rows }
import ./test_maps {
  archived, debug_kept, first_link, forced, overflowing, simple_layout, small_map, with_debug,
}

with test_tabs

test "the page opens on a sample that overflows, and has one that fits" {
  tab = open_tab("/")
  expect tab.texts(css("h1")) == ["FLASH overflows by 1,236 bytes"]
  expect tab.texts(css(".sum"))[0]
    == "65,898 used + 106 padding + 768 in gaps = 65,536 bytes + 1,236 over"
  expect tab.texts(css(".region .badge"))
    == ["1,236 bytes over", "Fits", "Fits", "Overlap of 32 bytes"]
  tab.click("Fitting")
  expect tab.texts(css("h1")) == ["Every region fits"]
}

test "a dropped file's bytes add up to each region's size" {
  expect open_map(small_map).texts(css(".sum")) == [
    "530 used + 10 padding + 460 free (100 in gaps) = 1,000 bytes",
    "100 used + 0 padding + 100 free = 200 bytes",
  ]
}

test "README.md's example goes from an overflow to the call that's worth dropping" {
  tab = open_map(first_link)
  expect tab.texts(css("h1")) == ["FLASH overflows by 1,328 bytes"]
  expect ranking(tab)
    == ["fmt | 2,026 bytes | From main.o · 2 pieces", "crc | 277 bytes | From main.o · 1 piece"]
  click_piece(tab, "dtoa.o")
  expect tab.texts(css(".chain :is(.piece-link, .need)"))
    == ["main.o", "needs fmt", "fmt.o", "needs dtoa", "dtoa.o"]
  expect tab.texts(css(".without p")) == [
    "If main.o stopped using fmt, 2 pieces would go, and free 2,026 bytes of flash and 4 bytes of working memory.",
    "That covers FLASH's overflow of 1,328 bytes.",
  ]
}

test "the simple layout that README.md shows opens, and gives the answers that it says" {
  tab = open_map(simple_layout)
  expect tab.texts(css("h1")) == ["Every region fits"]
  expect tab.texts(css(".sum")) == [
    "430 used + 2 padding + 65,104 free = 65,536 bytes",
    "40 used + 0 padding + 8,152 free = 8,192 bytes",
  ]
  expect ranking(tab) == ["puts | 100 bytes | From main.o · 1 piece"]
}

test "every region that overflows is in the headline" {
  tab = open_map(small_map.replace("0 1000 flash", "0 639 flash").replace("200 ram", "90 ram"))
  expect tab.texts(css("h1")) == ["ROM overflows by 1 byte and RAM overflows by 10 bytes"]
}

test "a file with a mistake is refused, and what was open stays" {
  tab = open_map(small_map)
  drop_map(tab, "bad.map", "REGIONS\nROM 0 0 flash")
  expect tab.texts(css(".alert"))
    == ["bad.map wasn't opened. Line 2: A region can't have a size of 0."]
  expect tab.texts(css(".file-name")) == ["mine.map"]
  drop_map(tab, "good.map", "\u{feff}REGIONS\nROM 0 1 flash")
  expect tab.count(css(".alert")) == 0
  expect tab.texts(css(".sum")) == ["0 used + 0 padding + 1 free = 1 byte"]
}

test "two files at once are refused" {
  tab = open_map(small_map)
  tab.add_file("other.map", "text/plain", small_map.bytes)
  tab.drop_files(css("h1"), ["mine.map", "other.map"])
  expect tab.texts(css(".alert")) == ["Open one map file at a time."]
}

test "the pieces add up to what's used, and name who pulled them in" {
  tab = open_map(small_map)
  tab.click("Pieces")
  expect table_rows(tab) == [
    "main.o | Application | 290 | 60",
    "puts.o | libc.a | main.o | 100 | 0",
    "write.o | libc.a | main.o | 90 | 40",
    "tables.o | Application | 50 | 0",
  ]

  tab.click(css("tbody .piece-link", text: "write.o"))
  tab.click("RAM .data")
  expect tab.texts(css(".in-view"))[1] == "0x00001000–0x0000103f"
}

test "a library piece that no chain reaches is pulled in by “Not recorded”" {
  tab = open_map(small_map.replace("main.o main ->", "# "))
  tab.click("Pieces")
  expect table_rows(tab)[1..3]
    == ["puts.o | libc.a | Not recorded | 100 | 0", "write.o | libc.a | Not recorded | 90 | 40"]
}

test "a discarded piece is marked in the table, and isn't blamed for a kept one" {
  tab = open_map(with_debug)
  tab.click("Pieces")
  expect table_rows(tab) == [
    "dtoa.o | libx.a | log.o | 2,018 | 120",
    "main.o | Application | 343 | 628",
    "crc.o | libx.a | main.o | 267 | 0",
    "fmt.o | libx.a | log.o | 109 | 80",
    "log.o | Application | 10 | 0",
    "linker script | Application | 0 | 1,536",
    "big.o discarded | libx.a | debug.o discarded | 0 | 0",
  ]

  tab.click(css("tbody .piece-link", text: "debug.o"))
  expect tab.has_text(css("aside"), "The linker discarded debug.o")
}

test "a partly discarded piece isn't marked" {
  tab = open_map(debug_kept)
  click_piece(tab, "big.o")
  expect tab.texts(css(".chain .piece-link")) == ["debug.o", "big.o"]
  expect not tab.screen().contains("discarded")
}

test "the link command is blamed for what it pulled in, but has no row" {
  tab = open_map(forced)
  tab.click("Pieces")
  expect table_rows(tab) == [
    "dtoa.o | libx.a | link command | 2,018 | 120",
    "main.o | Application | 343 | 628",
    "crc.o | libx.a | main.o | 267 | 0",
    "fmt.o | libx.a | log.o | 112 | 80",
    "float.o | libx.a | link command | 15 | 0",
    "log.o | Application | 10 | 0",
    "linker script | Application | 0 | 1,536",
  ]
}

test "two names for the same bytes share a row, and a search ends with its file" {
  tab = open_map(small_map)
  tab.click("Symbols")
  expect table_rows(tab) == [
    "main | main.o | 0x00000000 | 290",
    "puts = _puts_r | puts.o | 0x0000012c | 100",
    "files | write.o | 0x00001000 | 40",
  ]

  tab.type(css("input[type=search]"), "0x0000012c")
  wait(1s)
  expect table_rows(tab).size == 1
  drop_map(tab, "next.map", small_map)
  expect table_rows(tab).size == 3
}

test "the tables' byte counts have commas, and still sort as numbers" {
  tab = open_map(archived)
  tab.click("Archives")
  expect table_rows(tab)[0] == "libx.a | 2,531 | 200"
  tab.click("Pieces")
  expect table_rows(tab)[..3] == [
    "dtoa.o | libx.a | startup.o | 2,018 | 120",
    "startup.o | Application | 1,029 | 0",
    "crc.o | libx.a | startup.o | 267 | 0",
  ]
}

test "a byte count is found with or without its commas" {
  text = """
    REGIONS
    ROM 0 64K flash
    RAM 0x100000 4096K ram
    SECTIONS
    .text 0 ROM
      0 900 a.o
      900 12345 b.o
    .bss 0x100000 RAM
      0x100000 2000000 a.o
    SYMBOLS
    0 900 a.o small
    900 12345 b.o large
    """
  tab = open_map(text)
  (shown, search, row) = each(
    ("Pieces", "12,345", "b.o | Application | 12,345 | 0"),
    ("Pieces", "2,000,000", "a.o | Application | 900 | 2,000,000"),
    ("Symbols", "12,345", "large | b.o | 0x00000384 | 12,345"),
  )
  tab.click(css("[role=tab]", text: shown))
  for typed in [search, search.replace(",", "")] {
    tab.type(css("input[type=search]"), typed)
    wait(1s)
    expect table_rows(tab) == [row]
  }

  tab.click("Archives")
  expect table_rows(tab) == ["Outside archives | 13,245 | 2,000,000"]
}

test "a sample can be read, downloaded and opened again" {
  tab = open_tab("/")
  tab.click("Map file")
  expect tab.has_text(css("[role=tabpanel]"), "REGIONS")
  tab.click("Download")
  drop_map(tab, "copy.map", tab.downloads()[0].text())
  expect tab.texts(css(".file-name, h1")) == ["copy.map", "FLASH overflows by 1,236 bytes"]
}

test "a map from GNU ld opens, with a warning if it has no table of references" {
  tab = open_map(overflowing)
  expect tab.texts(css("h1")) == ["FLASH overflows by 38 bytes"]
  expect tab.count(css(".caveat")) == 0
  drop_map(tab, "plain.map", overflowing.cut_text("Cross Reference").0)
  expect tab.count(css(".caveat")) == 1
}

test "a refusal is scrolled into view" {
  tab = open_tab("/")
  tab.resize(1280, 500)
  tab.add_file("notes.txt", "text/plain", "Dear Sir".bytes)
  tab.drop_files("CALIB strip", ["notes.txt"])
  wait(1s)
  expect tab.bounding_box(css(".alert")).y > -1.0
}

test "every tab fits a phone" {
  tab = open_tab("/")
  tab.resize(390, 800)
  tab.click(css(".call code", text: "snprintf"))
  for shown in Tab.all {
    tab.click(css("[role=tab]", text: shown.label))
    expect not tab.overflows_horizontally(css("html"))
  }
}

test "all the tabs are in view on a phone, with room between them" {
  tab = open_tab("/")
  width = each(320, 390)
  tab.resize(width, 800)
  boxes = tab.bounding_boxes(css("[role=tab]"))
  expect boxes.size == 7
  for i, box in boxes {
    expect box.x >= 0.0 and box.x + box.width <= F64(width)
    if boxes.get(i + 1) is some(next) { expect next.y > box.y or next.x >= box.x + box.width + 8.0 }
  }
}

test "clicking at random breaks nothing" {
  set_time_limit(120s)
  tab = open_tab("/")
  tab.run_random_steps(80)
  expect tab.count(css("h1")) == 1
}

test "the button opens a file, and opens it again after it's rebuilt" {
  tab = open_tab("/")
  for size in [639, 638] {
    tab.add_file(
      "mine.map",
      "text/plain",
      small_map.replace("0 1000 flash", "0 {size} flash").bytes,
    )
    tab.type(css("header input[type=file]"), "mine.map")
    expect tab.has_text(css("h1"), "ROM overflows by {640 - size} byte")
  }
}
