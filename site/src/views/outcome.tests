// What's said to go without a call, and what that does for an overflow.
import test_tabs { css, open_tab }
import ../helpers { click_piece, open_map, proviso, ranked_figures }
import ../test_maps { small_map, stack_call, whole_archive }

with test_tabs

test "a call that frees less than the overflow says how far short it falls" {
  tab = open_tab("/")
  tab.click(css(".call code", text: "sqrtf"))
  expect tab.texts(css(".without p"))[1] == "That's 388 bytes short of FLASH's overflow."
}

test "a piece that a library also needs saves nothing" {
  tab = open_tab("/")
  tab.click(css(".call code", text: "memcpy"))
  expect tab.texts(css(".without p")) == [
    "If startup.o stopped using memcpy, nothing would be freed.",
    "memcpy.o would stay, since other code needs it too.",
  ]
}

test "all that would go with a call stays bright on the strips" {
  tab = open_map(small_map)
  tab.click(css(".call"))
  expect tab.count(css(".look-library.dimmed")) == 0
    and tab.count(css(".look-application.dimmed")) == 1
}

test "bytes that are freed in another region don't count toward an overflow" {
  regions = "0 420 flash\nSPARE 600 100 flash"
  tab = open_map(
    small_map
      .replace("0 1000 flash", regions)
      .replace("600 ROM", "600 SPARE")
      .replace("430 70", "430 145")
  )
  tab.click(css(".call"))

  // ROM is 155 bytes over. The two pieces have 150 there, of which tables.o also has 20.
  expect tab.texts(css(".without p"))[1] == "That's 25 bytes short of ROM's overflow."
}

test "bytes that another piece would still have aren't said to be freed" {
  text = """
    REGIONS
    FLASH 0 100 flash
    SECTIONS
    .text 0 FLASH
      0 10 main.o
      10 100 l.a(memcpy.o)
      15 95 l.a(memmove.o)
    REFERENCES
    main.o -> l.a(memcpy.o) memcpy
    main.o -> l.a(memmove.o) memmove
    """
  tab = open_map(text)
  expect ranked_figures(tab) == ["memcpy | 5 bytes", "memmove | 0 bytes"]
  tab.click(css(".call code", text: "memcpy"))
  expect tab.texts(css(".without p"))[1] == "That's 5 bytes short of FLASH's overflow."
}

test "bytes that would only widen a gap aren't promised to cover an overflow" {
  text = """
    REGIONS
    FLASH 0 1K flash
    SECTIONS
    .text 0 FLASH
      0 40 main.o
      40 521 l.a(fmt.o)
    .cal 0x300 FLASH
      0x300 300 cal.o
    REFERENCES
    main.o -> l.a(fmt.o) fmt
    """
  tab = open_map(text)
  tab.click(css(".call"))
  expect tab.texts(css(".without p"))[1]
    == "That covers FLASH's overflow of 44 bytes only if what's at 0x00000300 can move down."
}

test "what an unexplained piece needs would stay" {
  tab = open_map(whole_archive)
  expect ranked_figures(tab) == ["crc | at most 267 bytes", "fmt | at most 109 bytes"]
  click_piece(tab, "dtoa.o")
  expect tab.texts(css(".chain .piece-link")) == ["log.o", "fmt.o", "dtoa.o"]
  expect tab.texts(css(".without p"))[1..] == [
    "dtoa.o would stay, since other code needs it too.",
    "That's 683 bytes short of FLASH's overflow.",
    "Since --whole-archive included it, the linker would still read fmt.o, {proviso}",
  ]

  click_piece(tab, "hook.o")
  expect tab.count(css(".no-chain")) == 1 and not tab.screen().contains("link command")
}

test "an unexplained piece keeps what it needs only if it's charged some bytes" {
  (size, freed) = each((80, "20 bytes"), (0, "60 bytes"))
  text = """
    REGIONS
    FLASH 0 1K flash
    SECTIONS
    .text 0 FLASH
      0 10 main.o
      10 20 l.a(a.o)
      30 40 l.a(b.o)
      70 {size} l.a(c.o)
    REFERENCES
    main.o -> l.a(a.o) a
    l.a(a.o) -> l.a(b.o) b
    l.a(c.o) -> l.a(b.o) b
    """
  expect ranked_figures(open_map(text)) == ["a | {freed}"]
}

test "a call can cover an overflow that a heap and a stack at one address are part of" {
  tab = open_map(stack_call)
  expect tab.texts(css(".sum"))[1]
    == "9,244 used + 0 padding + 28 in gaps = 8,192 bytes + 1,080 over"
  expect ranked_figures(tab) == ["can | 3,000 bytes"]
  tab.click("Add can to the total")
  expect tab.texts(css(".ranking p")) == [
    "Without this call, 1 piece would go, and free 20 bytes of flash and 3,000 bytes of working memory.",
    "That covers RAM's overflow of 1,080 bytes.",
  ]
}
