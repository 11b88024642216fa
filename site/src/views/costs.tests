import test_tabs { css, open_tab }
import ../helpers { open_map, small_map }

with test_tabs

test "the sample's costliest call comes first, and covers the overflow" {
  tab = open_tab("/")
  expect tab.texts(css(".call code"))[..3] == ["snprintf", "can_tp_send", "sqrtf"]
  expect tab.texts(css(".call b"))[..3] == ["21,732 bytes", "2,248 bytes", "848 bytes"]
  expect tab.texts(css(".call small"))[0] == "From fault_log.o · 11 pieces"
  tab.click(css(".call code", text: "snprintf"))
  expect tab.texts(css(".without p")) == [
    "If fault_log.o stopped using snprintf, 11 pieces would go, and free 21,732 bytes of flash and 1,448 bytes of working memory.",
    "That covers FLASH's overflow of 1,236 bytes.",
  ]
}

test "a smaller call says how far short it falls" {
  tab = open_tab("/")
  tab.click(css(".call code", text: "sqrtf"))
  expect tab.texts(css(".without p"))[1] == "That's 388 bytes short of FLASH's overflow."
}

test "a piece that a library also needs saves nothing" {
  tab = open_tab("/")
  tab.click(css(".call code", text: "memcpy"))
  expect tab.texts(css(".without p")) == [
    "If startup.o stopped using memcpy, nothing would be freed.",
    "memcpy.o would stay, since other code needs it too.",
  ]
}

test "calls are priced in working memory when that's what ran out" {
  tab = open_map(small_map.replace("200 ram", "60 ram"))
  expect tab.texts(css(".call b")) == ["40 bytes"]
  tab.click(css(".call"))
  expect tab.texts(css(".without p"))[1] == "That covers RAM's overflow of 40 bytes."
}

test "a map with no references says so" {
  tab = open_map("REGIONS\nROM 0 1K flash")
  expect tab.is_visible("This map records no references from the application to a library.")
}

test "each call's bar is in proportion to what it frees" {
  bars = open_tab("/").bounding_boxes(css(".meter i"))
  expect (bars[1].width / bars[0].width - 2248.0 / 21732.0).abs() < 0.001
}

test "all that would go with a call stays bright on the strips" {
  tab = open_map(small_map)
  tab.click(css(".call"))
  expect tab.count(css(".look-library.dimmed")) == 0
    and tab.count(css(".look-application.dimmed")) == 1
}

test "bytes that are freed in another region don't count toward an overflow" {
  regions = "0 420 flash\nSPARE 600 100 flash"
  tab = open_map(
    small_map
      .replace("0 1000 flash", regions)
      .replace("600 ROM", "600 SPARE")
      .replace("430 70", "430 145")
  )
  tab.click(css(".call"))
  expect tab.texts(css(".without p"))[1] == "That's 5 bytes short of ROM's overflow."
}
