// Which calls are ranked, in what order, and how each is named.
import test_tabs { css, open_tab }
import ../helpers { click_piece, open_map, ranked_figures, ranking }
import ../test_maps { brackets_in_folders, forced, several, small_map, thin_archive }

with test_tabs

test "the sample's costliest call comes first, and covers the overflow" {
  tab = open_tab("/")
  expect tab.texts(css(".call code"))[..3] == ["snprintf", "can_tp_send", "sqrtf"]
  expect tab.texts(css(".call b"))[..3] == ["21,732 bytes", "2,248 bytes", "848 bytes"]
  expect tab.texts(css(".call small"))[0] == "From fault_log.o · 11 pieces"
  tab.click(css(".call code", text: "snprintf"))
  expect tab.texts(css(".without p")) == [
    "If fault_log.o stopped using snprintf, 11 pieces would go, and free 21,732 bytes of flash and 1,448 bytes of working memory.",
    "That covers FLASH's overflow of 1,236 bytes.",
  ]
}

test "calls are priced in working memory when that's what ran out" {
  tab = open_map(small_map.replace("200 ram", "60 ram"))
  expect tab.texts(css(".call b")) == ["40 bytes"]
  tab.click(css(".call"))
  expect tab.texts(css(".without p"))[1] == "That covers RAM's overflow of 40 bytes."
}

test "of several regions that overflow, the first that's listed decides what calls are priced in" {
  lines = several.lines()
  tab = open_map(several.replace("{lines[1]}\n{lines[2]}", "{lines[2]}\n{lines[1]}"))
  expect tab.texts(css("h1")) == ["RAM overflows by 50 bytes and FLASH overflows by 210 bytes"]
  expect tab.has_text(css("aside hgroup"), "The working memory that would be freed")
  expect ranked_figures(tab) == ["rand | 40 bytes", "sqrt | 30 bytes", "crc | 0 bytes"]
}

test "a map with no references says so" {
  tab = open_map("REGIONS\nROM 0 1K flash")
  expect tab.is_visible("This map records no references from the application to a library.")
}

test "each call's bar is in proportion to what it frees" {
  bars = open_tab("/").bounding_boxes(css(".meter i"))
  expect (bars[1].width / bars[0].width - 2248.0 / 21732.0).abs() < 0.001
}

test "two callers with one file name are both named" {
  calls = "door/log.o -> libc.a(puts.o) puts\nseat/log.o -> libc.a(puts.o) puts"
  tab = open_map("{small_map}\n{calls}")
  expect tab.texts(css(".call small")) == ["From main.o, door/log.o and seat/log.o · 2 pieces"]
}

test "brackets in a folder's name make up no call" {
  expect ranking(open_map(brackets_in_folders))
    == ["fmt | 521 bytes | From main.o · 2 pieces", "crc | 11 bytes | From main.o · 1 piece"]
}

test "a call into a thin archive isn't taken for one to the member before it" {
  expect ranking(open_map(thin_archive)) == ["fmt | 521 bytes | From main.o · 2 pieces"]
}

test "no call frees what the link command requested, and a request isn't ranked" {
  tab = open_map(forced)
  expect tab.texts(css("h1")) == ["FLASH seems to overflow by 792 bytes"]
  expect tab.texts(css(".sum"))[2]
    == "2,765 used + 59 padding + 16 in gaps = 2,048 bytes + 792 over"
  expect ranking(tab)
    == ["crc | 267 bytes | From main.o · 1 piece", "fmt | 112 bytes | From log.o · 1 piece"]
  click_piece(tab, "fmt.o")
  expect tab.texts(css(".without p"))[1] == "That's 680 bytes short of FLASH's overflow."
}

test "a call to a requested piece frees nothing, and no library is blamed for that" {
  tab = open_map(forced.replace("log.o (fmt)", "(fmt)"))
  expect ranking(tab)[1..] == ["fmt | 0 bytes | From log.o · the link command asks for it too"]
}

test "a map whose only references are requests has no library calls" {
  tab = open_map(
    forced.replace("log.o (fmt)", "(fmt)").replace("main.o (crc)", "(crc)").cut_text("Cross").0
  )
  expect tab.is_visible("This map records no references from the application to a library.")
}
