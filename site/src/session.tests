import test_tabs { BrowserTab, css, open_blank_tab, open_tab }
import ./helpers { compare_with, drop_map, open_map, ranking, table_rows, toggle_archive }
import ./test_maps { app, archived, archived_next, bsp }

with test_tabs

fn marked(tab: BrowserTab) -> List<Text> {
  tab.click("Archives")
  tab.texts(css("tr:has(:checked) code"))
}

test "marks outlast a reload, change no comparison, and are left alone by a map that lacks them" {
  tab = open_map(archived)
  toggle_archive(tab, app)
  toggle_archive(tab, bsp)
  expect tab.texts(css(".own-archives")) == ["2 archives are marked as your own code"]
  tab.reload()
  drop_map(tab, "next.map", archived_next)
  expect tab.texts(css(".own-archives")) == ["1 archive is marked as your own code"]
  expect ranking(tab) == ["crc | 267 bytes | From main.o · 1 piece"]

  compare_with(tab, archived)
  growth = tab.texts(css(".growth"))
  expect growth
    == ["Compared with old.map, it uses 2,287 bytes less flash and 264 bytes less working memory."]
  gone: List<Text> = [
    "uart.o | Gone | −17 | −64",
    "fmt.o | Gone | −107 | −80",
    "udiv.o | Gone | −139 | 0",
    "dtoa.o | Gone | −2,018 | −120",
  ]
  expect table_rows(tab) == ["log.o | Resized | −6 | 0"] + gone
  tab.click("Archives")
  tab.click("Unmark all shown")
  expect tab.texts(css(".own-archives")) == ["Is your own code in an archive?"]
  tab.click("Changes")
  expect tab.texts(css(".growth")) == growth

  // log.o is a library piece again, so it's said to be pulled in.
  expect table_rows(tab) == ["log.o | Resized | startup.o | −6 | 0"] + gone

  drop_map(tab, "again.map", archived)
  expect marked(tab) == [bsp]
  expect tab.stored(:local, "own-archives") == `{"paths":["bsp/libbsp.a"]}`
}

test "a mark that's made in a GNU map applies to the samples, from the start" {
  tab = open_map(archived.replace(app, "libcan.a"))
  expect tab.stored(:local, "own-archives") is none
  toggle_archive(tab, "libcan.a")
  tab.reload()
  expect marked(tab) == ["libcan.a"] and not tab.texts(css(".call code")).has("can_tp_send")
  tab.click("Fitting")
  expect marked(tab) == ["libcan.a"]
  toggle_archive(tab, "libcan.a")
  expect tab.texts(css(".call code")).has("can_tp_send")
}

test "marks that can't be stored last until the page is closed, and it says so" {
  tab = open_map(archived)
  tab.set_storage_full(true)
  tab.click("Archives")
  expect tab.count(css(".unsaved")) == 0
  toggle_archive(tab, app)
  expect ranking(tab)
    == ["fmt | 2,281 bytes | From log.o · 4 pieces", "crc | 267 bytes | From main.o · 1 piece"]
  expect tab.count(css(".unsaved")) == 1
  toggle_archive(tab, bsp)
  drop_map(tab, "again.map", archived)
  expect marked(tab) == [app, bsp]
  tab.reload()
  drop_map(tab, "again.map", archived)
  expect marked(tab).is_empty()
}

test "junk in place of the marks marks nothing, and doesn't stop new ones" {
  tab = open_blank_tab()
  tab.store(:local, "own-archives", each("junk", "", "null", `{"paths":["app/libapp.a",7]}`))
  tab.visit("/")
  drop_map(tab, "mine.map", archived)
  expect marked(tab).is_empty()
  expect ranking(tab) == ["main | 2,599 bytes | From startup.o · 7 pieces"]
  toggle_archive(tab, bsp)
  tab.reload()
  drop_map(tab, "mine.map", archived)
  expect marked(tab) == [bsp]
}

test "two tabs share their marks, and neither loses the other's" {
  (first, second) = (open_tab("/"), open_tab("/"))
  toggle_archive(first, "libm.a")
  toggle_archive(second, "libcan.a")
  expect marked(first) == ["libcan.a", "libm.a"] and marked(second) == marked(first)
  expect ranking(first) == ranking(second)
}
