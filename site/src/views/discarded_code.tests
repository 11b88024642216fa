// Discarded code keeps nothing, so it plays no part in the ranking or its figures.
import test_tabs { css }
import ../helpers { click_piece, drop_map, open_map, proviso, ranked_figures, ranking }
import ../test_maps { dead_first, dead_symbol, debug_kept, no_cref, with_debug, without_debug }

with test_tabs

test "discarded code plays no part in the ranked calls" {
  (text, freed) = each((with_debug, "at most 2,127 bytes"), (without_debug, "2,127 bytes"))
  tab = open_map(text)
  expect tab.texts(css("h1")) == ["FLASH seems to overflow by 760 bytes"]
  expect tab.texts(css(".sum"))[2] == "2,747 used + 57 padding + 4 in gaps = 2,048 bytes + 760 over"
  expect ranking(tab)
    == ["fmt | {freed} | From log.o · 2 pieces", "crc | 267 bytes | From main.o · 1 piece"]
}

test "a piece would go with the call, though discarded code needs it too" {
  tab = open_map(with_debug)
  click_piece(tab, "dtoa.o")
  expect tab.texts(css(".chain .piece-link")) == ["log.o", "fmt.o", "dtoa.o"]
  expect tab.texts(css(".without p")) == [
    "If log.o stopped using fmt, 2 pieces would go, and free at most 2,127 bytes of flash and 200 bytes of working memory.",
    "That may cover FLASH's overflow of 760 bytes.",
    "Since debug.o discarded needs fmt, the linker would still read fmt.o, {proviso}",
  ]

  drop_map(tab, "next.map", without_debug)
  tab.click(css(".call code", text: "fmt"))
  expect tab.texts(css(".without p"))[1..] == ["That covers FLASH's overflow of 760 bytes."]
}

test "the references of a partly discarded piece all count" {
  tab = open_map(debug_kept)
  expect tab.texts(css("h1")) == ["FLASH seems to overflow by 4,424 bytes"]
  expect ranked_figures(tab) == ["big | 3,620 bytes", "crc | 267 bytes", "fmt | 109 bytes"]
}

test "a piece with no bytes under its own name counts, unless it's listed as discarded" {
  tab = open_map(no_cref.replace("debug.o (fmt)", "ui.o (symbol from plugin) (fmt)"))
  expect ranking(tab)[0] == "fmt | 2,127 bytes | From ui.o · 2 pieces"
}

test "a map whose library calls were all discarded says so" {
  tab = open_map(no_cref.replace("main.o (crc)", "debug.o (crc)"))
  expect tab.is_visible("Every library call that this map records was discarded.")
}

test "a reference to a discarded symbol keeps nothing" {
  (text, overflow) = each((dead_symbol, 760), (dead_first, 744))
  tab = open_map(text)
  expect tab.texts(css("h1")) == ["FLASH seems to overflow by {overflow} bytes"]
  expect ranking(tab) == [
    "fmt | at most 2,127 bytes | From log.o · 2 pieces",
    "crc | 267 bytes | From main.o · 1 piece",
  ]
  click_piece(tab, "dtoa.o")
  expect tab.texts(css(".without p"))[1..] == [
    "That may cover FLASH's overflow of {overflow} bytes.",
    "Since crc.o needs dtoa_hex discarded, the linker would still read dtoa.o, {proviso}",
  ]
}

test "a call to a discarded symbol isn't ranked" {
  tab = open_map(dead_symbol + "dtoa_hex  libx.a(dtoa.o)\n    main.o")
  expect ranked_figures(tab) == ["fmt | at most 2,127 bytes", "crc | 267 bytes"]
}
