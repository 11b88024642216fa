import test_tabs { BrowserTab, css, open_tab, wait }
import ./helpers { compare_with, drop_map, open_map, ranking, toggle_archive }
import ./test_maps { app, archived, archived_debug, bsp, no_cref, several }

with test_tabs

fn box_of(symbol: Str) -> Text { "Add {symbol} to the total" }

// Clicks each call's checkbox, which ticks it or unticks it.
fn toggle(tab: BrowserTab, symbols: [Str]) {
  for symbol in symbols { tab.click(box_of(symbol)) }
}

fn ticked(tab: BrowserTab) -> List<Text> { tab.texts(css(".ranked:has(:checked) code")) }

// The total's lines, and then its warnings.
fn total_lines(tab: BrowserTab) -> List<Text> { tab.texts(css(".total p, .still-read, .caveat")) }

fn sentence(calls: Str, pieces: Str, flash: Str, ram: Str) -> Text {
  "Without {calls}, {pieces} would go, and free {flash} bytes of flash and {ram} bytes of working memory."
}

test "the total follows the ticks, and nothing else does" {
  tab = open_tab("/")
  (ranked, workspace) = (ranking(tab), tab.texts(css(".workspace")))
  expect total_lines(tab).is_empty() and not tab.is_visible("Untick all")
  toggle(tab, ["sqrtf", "memset"])
  expect total_lines(tab) == [
    "Without these 2 calls, 3 pieces would go, and free 1,014 bytes of flash and 0 bytes of working memory.",
    "That's 222 bytes short of FLASH's overflow.",
  ]

  toggle(tab, ["__aeabi_f2d"])
  expect total_lines(tab) == [
    sentence("these 3 calls", "4 pieces", "1,158", "0"),
    "That's 78 bytes short of FLASH's overflow.",
  ]

  toggle(tab, ["can_tp_send"])
  expect total_lines(tab) == [
    sentence("these 4 calls", "5 pieces", "3,406", "520"),
    "That covers FLASH's overflow of 1,236 bytes.",
  ]
  expect ranking(tab) == ranked and tab.texts(css(".workspace")) == workspace
  tab.click("Untick all")
  expect total_lines(tab).is_empty() and ticked(tab).is_empty()
}

test "there's no line on an overflow if nothing goes or all fits, and no tick is stored" {
  tab = open_tab("/")
  toggle(tab, ["memcpy"])
  expect total_lines(tab) == ["Without this call, nothing would be freed."]
  tab.click("Fitting")
  expect total_lines(tab).is_empty() and ticked(tab).is_empty()
  toggle(tab, ["sqrtf", "memset"])
  expect total_lines(tab) == [sentence("these 2 calls", "3 pieces", "1,014", "0")]
  tab.reload()
  expect total_lines(tab).is_empty() and ticked(tab).is_empty()
}

test "each overflow has its line, whichever call was ticked first" {
  tab = open_map(several)
  toggle(tab, ["crc"])
  expect total_lines(tab) == [
    "Without this call, 1 piece would go, and free 200 bytes of flash and 0 bytes of working memory.",
    "That's 10 bytes short of FLASH's overflow.",
    "That's 50 bytes short of RAM's overflow.",
  ]

  toggle(tab, ["rand"])
  expect total_lines(tab) == [
    sentence("these 2 calls", "2 pieces", "340", "40"),
    "That covers FLASH's overflow of 210 bytes.",
    "That's 10 bytes short of RAM's overflow.",
  ]

  toggle(tab, ["sqrt"])
  all_three = total_lines(tab)
  expect all_three == [
    sentence("these 3 calls", "4 pieces", "510", "70"),
    "That covers FLASH's overflow of 210 bytes.",
    "That covers RAM's overflow of 50 bytes.",
  ]

  toggle(tab, ["crc", "rand", "sqrt"])
  expect total_lines(tab).is_empty()
  toggle(tab, ["sqrt", "rand", "crc"])
  expect total_lines(tab) == all_three
}

test "ticks outlast an explanation, an earlier build and a refusal, but not another map" {
  tab = open_map(several)
  for symbol in ["crc", "rand"] {
    tab.press_in(box_of(symbol), "space")
    expect tab.is_focused(box_of(symbol))
  }

  tab.click(css(".call code", text: "sqrt"))
  expect tab.texts(css(".without p"))[0]
    == "If main.o stopped using sqrt, 2 pieces would go, and free 170 bytes of flash and 30 bytes of working memory."
  tab.click("Close the explanation")
  compare_with(tab, archived)
  drop_map(tab, "bad.map", "Dear Sir")
  expect tab.count(css(".growth")) == 1 and tab.count(css("#refusal")) == 1
  expect ticked(tab) == ["crc", "rand"]
  expect total_lines(tab)[0] == sentence("these 2 calls", "2 pieces", "340", "40")
  drop_map(tab, "mine.map", several)
  expect total_lines(tab).is_empty() and ticked(tab).is_empty()
}

test "the total follows the marks, and a call that leaves the ranking loses its tick for good" {
  tab = open_map(archived)
  toggle_archive(tab, app)
  toggle(tab, ["fmt", "crc"])
  expect total_lines(tab)[0] == sentence("these 2 calls", "5 pieces", "2,548", "264")
  toggle_archive(tab, bsp)
  expect ticked(tab) == ["fmt", "crc"] and not tab.is_checked(box_of("udiv"))
  expect total_lines(tab)[0] == sentence("these 2 calls", "3 pieces", "2,392", "200")
  toggle(tab, ["udiv"])
  expect total_lines(tab)[0] == sentence("these 3 calls", "4 pieces", "2,531", "200")
  toggle_archive(tab, bsp)
  expect total_lines(tab)[0] == sentence("these 2 calls", "5 pieces", "2,548", "264")
  toggle_archive(tab, bsp)
  expect ticked(tab) == ["fmt", "crc"] and not tab.is_checked(box_of("udiv"))
}

test "a call loses its tick if the marks change in another tab, or behind an explanation" {
  (first, second) = (open_tab("/"), open_tab("/"))
  toggle(first, ["sqrtf", "can_tp_send"])
  expect ticked(second).is_empty()
  first.click(css(".call code", text: "memset"))
  marker = if each(true, false) { first } else { second }
  toggle_archive(marker, "libcan.a")
  toggle_archive(marker, "libcan.a")
  first.click("Close the explanation")
  expect ticked(first) == ["sqrtf"] and not first.is_checked(box_of("can_tp_send"))
  expect total_lines(first)[0].starts_with("Without this call, ")
}

test "a total isn't promised just while a piece that would go is still read" {
  tab = open_map(archived_debug)
  toggle_archive(tab, app)
  toggle_archive(tab, bsp)
  toggle(tab, ["fmt", "crc"])
  expect total_lines(tab) == [
    sentence("these 2 calls", "3 pieces", "at most 2,392", "200"),
    "That may cover FLASH's overflow of 624 bytes.",
    "Since debug.o discarded needs fmt, the linker would still read fmt.o, which goes only with --gc-sections, and only if the script keeps none of it.",
  ]

  toggle(tab, ["fmt"])
  expect total_lines(tab)
    == [sentence("this call", "1 piece", "267", "0"), "That's 357 bytes short of FLASH's overflow."]
}

test "a total is followed by the warning that the map has only first references, once" {
  tab = open_map(no_cref)
  toggle(tab, ["crc"])
  expect total_lines(tab)[2..] == [
    "This map records only the first reference to each piece, so less may be freed. Link with --cref to record them all.",
  ]
}

// main.o calls f0 to f299, which take 10 bytes each and need nothing.
fn many_calls() -> Text {
  parts = List.filled_by(300, i => "{10 * i} 10 l.a({i}.o)").join("\n")
  calls = List.filled_by(300, i => "main.o -> l.a({i}.o) f{i}").join("\n")
  "REGIONS\nROM 0 2900 flash\nSECTIONS\n.text 0 ROM\n{parts}\nREFERENCES\n{calls}"
}

// Whether all of the total is in the window, and the call's box is in the window below it.
fn are_in_sight(tab: BrowserTab, symbol: Str, height: Int) -> Bool {
  wait(1s)
  (pinned, box) = (tab.bounding_box(css(".total")), tab.bounding_box(box_of(symbol)))
  top = max(0.0, tab.bounding_box(css("aside")).y)
  top <= pinned.y and pinned.y + pinned.height <= box.y and box.y + box.height <= F64(height)
}

test "the total stays in sight at the last of 300 calls, on a phone too" {
  set_time_limit(120s)
  tab = open_map(many_calls())
  (width, height) = each((1280, 800), (390, 800), (800, 390))
  tab.resize(width, height)
  toggle(tab, ["f0", "f299"])
  expect total_lines(tab) == [
    sentence("these 2 calls", "2 pieces", "20", "0"),
    "That's 80 bytes short of ROM's overflow.",
  ]
  expect are_in_sight(tab, "f299", height) and tab.bounding_box(box_of("f0")).y < 0.0
  expect not tab.overflows_horizontally(css("html"))
}

test "the total never hides the keyboard's focus, and the keyboard can untick all" {
  set_time_limit(120s)
  tab = open_map(many_calls())
  tab.resize(each(1280, 390), 500)

  // Going back up the list brings the focus to its top edge, where the total then appears.
  tab.focus(box_of("f150"))
  var at = 150
  while tab.bounding_box(box_of("f{at}")).y > 90.0 {
    for _ in 0..2 { tab.press("shift+tab") }
    at -= 1
  }

  for _ in 0..5 {
    tab.press("space")
    expect tab.is_focused(box_of("f{at}")) and are_in_sight(tab, "f{at}", 500)
    for _ in 0..2 { tab.press("shift+tab") }
    at -= 1
    expect are_in_sight(tab, "f{at}", 500)
  }

  expect total_lines(tab)[0] == sentence("these 5 calls", "5 pieces", "50", "0")
  tab.press_in("Untick all", "enter")
  expect total_lines(tab).is_empty() and tab.is_focused(css(".ranking"))
  tab.press("tab")
  expect tab.is_focused(box_of("f0"))
}
