import test_tabs { BrowserTab, css }
import ../helpers { drop_map, open_map }
import ../test_maps { small_map }

with test_tabs

const bar = "ROM strip"

fn in_rom(selector: Str) -> Text { css("[aria-label=ROM] {selector}") }

// Where each match begins and ends on the screen, in thousandths of the strip.
fn places(tab: BrowserTab, selector: Str) -> List<(F64, F64)> {
  strip = tab.bounding_box(bar)
  tab.bounding_boxes(in_rom(selector)).map(
    box => (
      ((box.x - strip.x) * 1000.0 / strip.width).round(),
      ((box.x + box.width - strip.x) * 1000.0 / strip.width).round(),
    )
  )
}

fn shown(tab: BrowserTab) -> Text { tab.texts(in_rom(".in-view")).join("") }

fn across(tab: BrowserTab, share: F64) -> F64 { tab.bounding_box(bar).width * share }

test "pieces, padding, gaps and overlaps are drawn at their addresses" {
  tab = open_map(small_map)
  expect places(tab, ".look-application") == [(0.0, 290.0), (450.0, 500.0)]
  expect places(tab, ".look-padding") == [(290.0, 300.0)]
  expect places(tab, ".look-library") == [(300.0, 400.0), (400.0, 430.0), (600.0, 640.0)]
  expect places(tab, ".look-overlap") == [(430.0, 450.0)]
  expect places(tab, ".look-gap") == [(500.0, 600.0)]
  expect places(tab, ".look-free") == [(640.0, 1000.0)]
  expect places(tab, ".band") == [(0.0, 450.0), (430.0, 500.0), (600.0, 640.0)]
  expect places(tab, ".pin").map(it => (it.0 + it.1) / 2.0) == [295.0, 550.0, 440.0]
  expect places(tab, ".ruler > span").map(it => it.0)[..3] == [0.0, 128.0, 256.0]
  expect tab.texts(in_rom(".ruler > span"))[2] == "0x00000100"
  expect tab.texts(in_rom(".label > *"))[..4] == ["main.o", "290", "puts.o", "100"]
  expect tab.count(in_rom(".overflow")) == 0
}

test "an overflow is drawn from the region's end" {
  tab = open_map(small_map.replace("0 1000 flash", "0 480 flash"))
  expect places(tab, ".overflow") == [(750.0, 1000.0)]
}

test "buttons and keys zoom and pan, and a new file starts zoomed out" {
  tab = open_map(small_map)
  expect tab.is_disabled("Zoom out of ROM")
  tab.click("Zoom in on ROM")
  expect shown(tab) == "0x000000fa–0x000002ed"
  expect places(tab, ".look-gap") == [(500.0, 700.0)]
  tab.press_in(bar, "right")
  expect places(tab, ".look-gap") == [(400.0, 600.0)]
  tab.click("Show all of ROM")
  expect shown(tab) == "0x00000000–0x000003e7"
  tab.click("Zoom to .data (initial values)")
  expect shown(tab) == "0x0000024c–0x0000028b"
  drop_map(tab, "again.map", small_map)
  expect shown(tab) == "0x00000000–0x000003e7"
}

test "a pin zooms to its bytes" {
  tab = open_map(small_map)
  tab.click("Padding: 10 bytes at 0x00000122")
  expect shown(tab) == "0x0000011f–0x0000012e"
}

test "a drag stops at the region's start, and ends when it's let go" {
  tab = open_map(small_map)
  tab.click("Zoom in on ROM")
  tab.point_at(bar, 10.0, 10.0)
  tab.pointer_down()
  tab.point_at(bar, across(tab, 0.9), 10.0)
  tab.pointer_up()
  tab.point_at(bar, across(tab, 0.7), 10.0)
  expect shown(tab) == "0x00000000–0x000001f3"
  expect tab.texts(css(".tip")) == ["puts.o: 100 bytes at 0x0000012c"]
}

test "a pinch zooms, even after a touch that was interrupted" {
  tab = open_map(small_map)
  tab.finger_down(bar, 300.0, 10.0, finger: 3)
  tab.cancel_touch()
  tab.finger_down(bar, 20.0, 10.0)
  tab.finger_down(bar, 120.0, 10.0, finger: 2)
  tab.finger_move(bar, 220.0, 10.0, finger: 2)
  expect places(tab, ".look-overlap").map(it => it.1 - it.0) == [40.0]
}

test "a double click frames a piece" {
  tab = open_map(small_map.replace("from 600", "from 520").replace("430 70", "470 50"))
  tab.double_click(bar)
  expect shown(tab) == "0x000001c7–0x00000216"
}

// A test's wheel never has Ctrl held, so test/ctrl-wheel.mjs tries zooming with it.
test "the wheel pans sideways, and leaves up and down to the page" {
  tab = open_map(small_map)
  tab.click("Zoom in on ROM")
  tab.scroll_by(bar, 0.0, -200.0)
  expect shown(tab) == "0x000000fa–0x000002ed"
  tab.scroll_by(bar, 2000.0, 0.0)
  expect shown(tab) == "0x000001f4–0x000003e7"
}

// An address of over 32 bits may still touch the next on a narrow strip.
test "no tick mark runs through an address, and no ordinary address into the next" {
  origin = each(0x2000_0000, 0xff00_2000_0000)
  tab = open_map("REGIONS\nROM {origin} 8K flash")
  for width in [320, 390, 600, 780, 1280] {
    tab.resize(width, 800)
    ticks = tab.bounding_boxes(in_rom(".ruler > span"))
    labels = tab.bounding_boxes(in_rom(".ruler span span")).filter(box => box.width > 0.0)
    expect labels.size >= 2
    for i, label in labels {
      end = label.x + label.width
      expect not ticks.any(tick => label.x <= tick.x <= end and tick.y + tick.height > label.y)
      if origin < (1 << 32) and labels.get(i + 1) is some(next) { expect end + 2.0 <= next.x }
    }
  }
}
