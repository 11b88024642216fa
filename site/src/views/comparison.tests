import test_tabs { BrowserTab, css, open_tab }
import ../helpers { drop_map, open_map, small_map, table_rows }

with test_tabs

fn compare_with(tab: BrowserTab, text: Str) {
  tab.click("Changes")
  tab.add_file("old.map", "text/plain", text.bytes)
  tab.type(css("[role=tabpanel] input[type=file]"), "old.map")
}

test "the first sample is compared with the build before it" {
  tab = open_tab("/")
  expect tab.texts(css(".growth")) == [
    "Compared with door-417.map, it uses 21,947 bytes more flash and 1,512 bytes more working memory.",
  ]
  tab.click("Changes")
  expect table_rows(tab).size == 13
  expect table_rows(tab)[0] == "vfprintf.o | New | fault_log.o | +7,876 | 0"
  tab.click("Stop comparing")
  expect tab.count(css(".growth, table")) == 0
}

test "pieces that came, went and shrank are listed, and the rest aren't" {
  tab = open_map(small_map)
  compare_with(tab, small_map.replace("tables.o", "lookup.o").replace("0x1028 60", "0x1028 64"))
  expect table_rows(tab)
    == ["tables.o | New | +50 | 0", "main.o | Resized | 0 | −4", "lookup.o | Gone | −50 | 0"]
  expect tab.texts(css(".growth"))
    == ["Compared with old.map, it uses just as much flash and 4 bytes less working memory."]
}

test "a person's file is never compared with a sample, but keeps their own earlier build" {
  tab = open_map(small_map)
  expect tab.count(css(".growth")) == 0
  compare_with(tab, small_map)
  drop_map(tab, "next.map", small_map)
  expect tab.is_visible("Every piece is the same size in both builds.")
  tab.click("Fitting")
  expect tab.count(css(".growth")) == 0
}

test "an earlier build with a mistake is refused" {
  tab = open_map(small_map)
  compare_with(tab, "REGIONS")
  expect tab.texts(css(".alert")) == ["old.map wasn't opened. It lists no memory regions."]
  expect tab.count(css(".growth")) == 0
}
