import test_tabs { css, wait }
import ../helpers {
  click_piece, listed_findings, open_map, ranked_figures, ranking, table_rows, toggle_archive,
}
import ../test_maps {
  app, archived, archived_debug, archived_whole, brackets_in_member, bsp, twins,
}

with test_tabs

test "the archives' rows add up to what's used" {
  tab = open_map(archived)
  expect tab.texts(css("[role=tab]"))[1..3] == ["Pieces", "Archives"]
  expect tab.texts(css(".sum > :first-child")) == ["3,628", "568"]
  tab.click("Archives")
  expect table_rows(tab) == [
    "libx.a | 2,531 | 200",
    "Outside archives | 1,029 | 0",
    "app/libapp.a | 51 | 304",
    "bsp/libbsp.a | 17 | 64",
  ]
}

test "archives are told apart by their whole paths, and can be sorted and searched" {
  tab = open_map(twins)
  tab.click("Archives")
  expect table_rows(tab) == [
    "libc.a | 200 | 0",
    "body/libutil.a | 108 | 8",
    "vendor/libutil.a | 30 | 0",
    "Outside archives | 0 | 0",
  ]

  tab.click(css("th button", text: "Archive"))
  expect tab.texts(css("tbody code")) == ["body/libutil.a", "libc.a", "vendor/libutil.a"]
  tab.type(css("input[type=search]"), "vendor")
  wait(1s)
  expect table_rows(tab) == ["vendor/libutil.a | 30 | 0"]
}

test "a member may have brackets in its name, and so may its archive's folder" {
  path = each("libx.a", "C:/Program Files (x86)/gcc/libx.a")
  tab = open_map(brackets_in_member.replace("libx.a", path))
  tab.click("Pieces")
  expect table_rows(tab)[0] == "can (1).o | libx.a | main.o | 111 | 0"
  tab.click("Archives")
  expect table_rows(tab) == ["{path} | 111 | 0", "Outside archives | 10 | 0"]
}

test "a map with no archive has only the row for the other pieces, and no line above the calls" {
  tab = open_map("REGIONS\nROM 0 1K flash\nSECTIONS\n.text 0 ROM\n0 12 main.o")
  tab.click("Archives")
  expect table_rows(tab) == ["Outside archives | 12 | 0"]
  expect tab.count(css(".own-archives")) == 0
}

test "the line above the calls leads to the tab, by keyboard and on a phone" {
  tab = open_map(archived)
  tab.resize(390, 600)
  tab.press_in("Is your own code in an archive?", "enter")
  wait(1s)
  expect table_rows(tab).size == 4 and tab.is_focused("Archives")
  expect 0.0 <= tab.bounding_box("Archives").y < 400.0
}

test "chains and ranked calls begin at a marked archive's members" {
  tab = open_map(archived)
  expect tab.texts(css("h1")) == ["FLASH overflows by 624 bytes"]
  expect ranking(tab) == ["main | 2,599 bytes | From startup.o · 7 pieces"]
  tab.click("Archives")
  rows = table_rows(tab)
  expect tab.count(css("tbody input[type=checkbox]")) == 3
  toggle_archive(tab, app)
  expect table_rows(tab) == rows
  expect tab.texts(css(".own-archives")) == ["1 archive is marked as your own code"]
  expect ranking(tab)
    == ["fmt | 2,281 bytes | From log.o · 4 pieces", "crc | 267 bytes | From main.o · 1 piece"]

  click_piece(tab, "dtoa.o")
  expect tab.texts(css(".chain li > div"))
    == ["log.o in the application", "fmt.o in libx.a", "dtoa.o in libx.a"]
  expect tab.texts(css(".without p")) == [
    "If log.o stopped using fmt, 4 pieces would go, and free 2,281 bytes of flash and 264 bytes of working memory.",
    "That covers FLASH's overflow of 624 bytes.",
  ]
}

test "a marked member is an application piece in the table, the explanation and the strips" {
  tab = open_map(archived)
  click_piece(tab, "log.o")
  tab.click("FLASH .text")
  zoomed = tab.texts(css(".in-view"))
  expect tab.texts(css(".look-library .label span")).has("log.o")
  toggle_archive(tab, app)
  tab.click("Pieces")
  expect table_rows(tab) == [
    "dtoa.o | libx.a | log.o | 2,018 | 120",
    "startup.o | Application | 1,029 | 0",
    "crc.o | libx.a | main.o | 267 | 0",
    "udiv.o | libx.a | log.o | 139 | 0",
    "fmt.o | libx.a | log.o | 107 | 80",
    "main.o | Application | 41 | 304",
    "uart.o | libbsp.a | log.o | 17 | 64",
    "log.o | Application | 10 | 0",
  ]
  expect tab.texts(css("aside hgroup p")) == ["Application piece app/libapp.a(log.o)"]
  expect tab.count(css(".chain, .no-chain, .without")) == 0
  tab.click("Memory")
  expect tab.texts(css(".look-application .label span")).has("log.o")
  expect tab.texts(css(".in-view")) == zoomed
}

test "a marked member stays even if only a library needs it, until it's unmarked" {
  tab = open_map(archived)
  toggle_archive(tab, app)
  click_piece(tab, "dtoa.o")
  toggle_archive(tab, bsp)
  expect tab.texts(css("aside h2")) == ["dtoa.o"]
  expect tab.texts(css(".without p"))[0]
    == "If log.o stopped using fmt, 2 pieces would go, and free 2,125 bytes of flash and 200 bytes of working memory."

  tab.click("Close the explanation")
  udiv = "udiv | 139 bytes | From uart.o · 1 piece"
  expect ranking(tab) == [
    "fmt | 2,125 bytes | From log.o · 2 pieces",
    "crc | 267 bytes | From main.o · 1 piece",
    udiv,
  ]
  toggle_archive(tab, app)
  expect ranking(tab) == ["main | 2,443 bytes | From startup.o · 5 pieces", udiv]
  toggle_archive(tab, bsp)
  expect ranking(tab) == ["main | 2,599 bytes | From startup.o · 7 pieces"]
}

test "--whole-archive on a marked archive leaves savings promised, and nothing unexplained" {
  tab = open_map(archived_whole)
  expect ranked_figures(tab) == ["main | at most 2,599 bytes"]
  before = listed_findings(tab)
  toggle_archive(tab, app)
  toggle_archive(tab, bsp)
  after = listed_findings(tab)
  expect after.size == before.size - 2
    and before.filter(it => not after.has(it)) == [
      "No recorded reference leads from the application to isr.o.",
      "No recorded reference leads from the application to scale.o.",
    ]
  expect ranking(tab) == [
    "fmt | 2,125 bytes | From log.o · 2 pieces",
    "scale | 411 bytes | From isr.o · 1 piece",
    "crc | 267 bytes | From main.o · 1 piece",
    "udiv | 139 bytes | From uart.o · 1 piece",
  ]
  tab.click(css(".call code", text: "fmt"))
  expect tab.texts(css(".without p"))[1..] == ["That covers FLASH's overflow of 1,056 bytes."]
}

test "a marked member that's discarded keeps its row, and is still read" {
  tab = open_map(archived_debug)
  toggle_archive(tab, app)
  toggle_archive(tab, bsp)
  expect ranking(tab)[0] == "fmt | at most 2,125 bytes | From log.o · 2 pieces"
  tab.click(css(".call code", text: "fmt"))
  expect tab.texts(css(".without p"))[1] == "That may cover FLASH's overflow of 624 bytes."
  expect tab.texts(css(".still-read .discarded")) == ["debug.o discarded"]
  tab.click("Pieces")
  expect table_rows(tab).last() == "debug.o discarded | Application | 0 | 0"
}

test "all that a search matches can be marked at once, and no more" {
  tab = open_map(twins)
  expect ranking(tab).is_empty()
  expect listed_findings(tab).count(it => it.starts_with("No recorded reference leads")) == 3
  tab.click("Archives")
  tab.type(css("input[type=search]"), "body")
  tab.click("Mark all shown")
  expect tab.value(css("input[type=search]")) == "body" and tab.is_focused("Mark all shown")
  expect ranking(tab) == ["clamp | 230 bytes | From util.o · 2 pieces"]
  tab.type(css("input[type=search]"), "")
  expect tab.texts(css("tr:has(:checked) code")) == ["body/libutil.a"]
  expect listed_findings(tab) == ["FLASH has an overlap of 20 bytes, at 0x00000050–0x00000063."]

  tab.click("Archives")
  tab.click("Mark all shown")
  expect tab.count(css("tbody :checked")) == 3
  expect tab.texts(css(".own-archives")) == ["3 archives are marked as your own code"]
  expect tab.is_visible("This map records no references from the application to a library.")
  tab.type(css("input[type=search]"), "libutil")
  tab.click("Unmark all shown")
  tab.type(css("input[type=search]"), "")
  expect tab.texts(css("tr:has(:checked) code")) == ["libc.a"]
}

test "marking all that's shown reaches the table's later pages" {
  parts = List.filled_by(60, i => "{i} 1 lib{i}.a(part.o)").join("\n")
  tab = open_map("REGIONS\nROM 0 60 flash\nSECTIONS\n.text 0 ROM\n{parts}")
  expect not listed_findings(tab).is_empty()
  tab.click("Archives")
  expect table_rows(tab).size < 60
  tab.click("Mark all shown")
  expect listed_findings(tab).is_empty()
}

test "an archive with a long path can be marked on a phone" {
  path = "/{"very_long_folder_name/".repeat(8)}libapp.a"
  tab = open_map(twins.replace("body/libutil.a", path))
  tab.resize(320, 800)
  toggle_archive(tab, path)
  expect tab.texts(css(".call code")) == ["clamp"]
  box = tab.bounding_box(css("tr:has(:checked) code"))
  expect box.x + box.width <= 320.0 and not tab.overflows_horizontally(css("html"))
}

test "the keyboard marks an archive, and keeps its place" {
  tab = open_map(archived)
  tab.press_in("Pieces", "right")
  tab.type(css("input[type=search]"), "libapp")
  tab.press_in("My own code: {app}", "space")
  expect tab.is_focused("My own code: {app}") and tab.value(css("input[type=search]")) == "libapp"
  expect tab.texts(css(".call code")) == ["fmt", "crc"]
  tab.press("space")
  expect tab.texts(css(".call code")) == ["main"]
}
