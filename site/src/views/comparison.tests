import test_tabs { css, open_tab }
import ../helpers { compare_with, drop_map, open_map, table_rows }
import ../test_maps { debug_kept, small_map, with_debug, without_debug }

with test_tabs

test "the first sample is compared with the build before it" {
  tab = open_tab("/")
  expect tab.texts(css(".growth")) == [
    "Compared with door-417.map, it uses 21,947 bytes more flash and 1,512 bytes more working memory.",
  ]
  tab.click("Changes")
  expect table_rows(tab).size == 13
  expect table_rows(tab)[0] == "vfprintf.o | New | fault_log.o | +7,876 | 0"
  tab.click("Stop comparing")
  expect tab.count(css(".growth, table")) == 0
}

test "pieces that came, went and shrank are listed, and the rest aren't" {
  tab = open_map(small_map)
  compare_with(tab, small_map.replace("tables.o", "lookup.o").replace("0x1028 60", "0x1028 64"))
  expect table_rows(tab)
    == ["tables.o | New | +50 | 0", "main.o | Resized | 0 | −4", "lookup.o | Gone | −50 | 0"]
  expect tab.texts(css(".growth"))
    == ["Compared with old.map, it uses just as much flash and 4 bytes less working memory."]
}

test "a person's file is never compared with a sample, but keeps their own earlier build" {
  tab = open_map(small_map)
  expect tab.count(css(".growth")) == 0
  compare_with(tab, small_map)
  drop_map(tab, "next.map", small_map)
  expect tab.is_visible("Every piece is the same size in both builds.")
  tab.click("Fitting")
  expect tab.count(css(".growth")) == 0
}

test "an earlier build with a mistake is refused" {
  tab = open_map(small_map)
  compare_with(tab, "REGIONS")
  expect tab.texts(css(".alert")) == ["old.map wasn't opened. It lists no memory regions."]
  expect tab.count(css(".growth")) == 0
}

test "a piece that's now discarded is marked, and can be explained" {
  tab = open_map(with_debug)
  compare_with(tab, debug_kept)
  expect table_rows(tab) == [
    "debug.o discarded | Gone | −33 | 0",
    "big.o discarded | Resized | debug.o discarded | −3,620 | 0",
  ]

  tab.click(css("tbody tr:first-child .piece-link"))
  expect tab.has_text(css("aside"), "The linker discarded debug.o")
}

test "a piece that the earlier build discarded is marked only if that's all there is of it" {
  (now, row) = each(
    (without_debug, "big.o discarded | Gone | 0 | 0"),
    (debug_kept, "big.o | Resized | debug.o | +3,620 | 0"),
  )
  tab = open_map(now)
  compare_with(tab, with_debug)
  expect table_rows(tab)[0] == row
}
