// A saving isn't promised if the linker would still read a piece that's said to go.
import test_tabs { css }
import ../helpers { click_piece, open_map, proviso, ranked_figures, ranking }
import ../test_maps { constructor, dead_first, inner_dead, whole_kept }

with test_tabs

test "a saving isn't promised if --whole-archive included a piece that would go" {
  tab = open_map(whole_kept)
  expect tab.texts(css("h1")) == ["FLASH overflows by 464 bytes"]
  expect ranked_figures(tab) == ["fmt | at most 2,118 bytes", "crc | 267 bytes"]
  click_piece(tab, "dtoa.o")
  expect tab.texts(css(".without p")) == [
    "If log.o stopped using fmt, 2 pieces would go, and free at most 2,118 bytes of flash and 200 bytes of working memory.",
    "That may cover FLASH's overflow of 464 bytes.",
    "Since --whole-archive included it, the linker would still read fmt.o, {proviso}",
  ]

  click_piece(tab, "crc.o")
  expect tab.texts(css(".without p")) == [
    "If main.o stopped using crc, 1 piece would go, and free 267 bytes of flash and 0 bytes of working memory.",
    "That's 197 bytes short of FLASH's overflow.",
  ]
}

test "a saving isn't promised if discarded code refers to a piece that would go" {
  tab = open_map(constructor)
  expect tab.texts(css("h1")) == ["FLASH overflows by 472 bytes"]
  expect ranking(tab)[0] == "fmt | at most 2,146 bytes | From log.o · 2 pieces"
  click_piece(tab, "dtoa.o")
  expect tab.texts(css(".chain .piece-link")) == ["log.o", "fmt.o", "dtoa.o"]
  expect tab.texts(css(".without p"))[1..] == [
    "That may cover FLASH's overflow of 472 bytes.",
    "Since debug.o discarded needs fmt, the linker would still read fmt.o, {proviso}",
  ]

  expect tab.texts(css(".without .discarded .piece-link")) == ["debug.o"]
}

test "a saving that isn't promised, and needs a section to move, only may cover an overflow" {
  table_of_calibration = ".cal 0x08000e00 0x10\n .cal 0x08000e00 0x10 main.o"
  tab = open_map(whole_kept.replace("/DISCARD/", table_of_calibration))
  tab.click(css(".call code", text: "fmt"))
  expect tab.texts(css(".without p"))[1]
    == "That may cover FLASH's overflow of 528 bytes, but only if what's at 0x08000e00 can move down."
}

test "a saving is promised if only its own pieces lead to the discarded code that refers to them" {
  tab = open_map(inner_dead)
  expect ranked_figures(tab) == ["fmt | 2,118 bytes", "crc | 267 bytes"]
  click_piece(tab, "dtoa.o")
  expect tab.texts(css(".without p")) == [
    "If log.o stopped using fmt, 2 pieces would go, and free 2,118 bytes of flash and 200 bytes of working memory.",
    "That covers FLASH's overflow of 464 bytes.",
  ]
}

test "a piece is still read if the link command requests a discarded symbol of it" {
  tab = open_map(dead_first.replace("libx.a(crc.o) (dtoa_hex)", "(dtoa_hex)"))
  tab.click(css(".call code", text: "fmt"))
  expect tab.texts(css(".still-read")) == [
    "Since link command needs dtoa_hex discarded, the linker would still read dtoa.o, {proviso}",
  ]
}

test "a piece is still read by way of discarded code that --whole-archive or a staying piece includes" {
  tab = open_map(
    each(
      inner_dead.replace("libh.a(fmt.o) (hex)", "(--whole-archive)"),
      inner_dead.replace("libh.a(fmt.o) (hex)", "libh.a(crc.o) (hex)"),
    )
  )
  tab.click(css(".call code", text: "fmt"))
  expect tab.texts(css(".still-read"))
    == ["Since hex.o discarded needs dtoa, the linker would still read dtoa.o, {proviso}"]
}
