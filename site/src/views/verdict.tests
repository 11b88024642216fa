import test_tabs { BrowserTab, css }
import ../helpers { drop_map, listed_findings, open_map, table_rows }
import ../test_maps {
  assert_fails, assert_holds, comment_in_flash, config, data_room_reserved, data_with_constants,
  data_with_variables, debug_info_in_flash, ethernet, one_byte, stack_exact, stack_fits,
  stack_short, two_assertions, two_guesses, unclear_map, with_debug,
}

with test_tabs

// How each finding on a guess begins.
const guess = "The map doesn't show"

// The headline, and the warnings under it.
fn verdict(tab: BrowserTab) -> List<Text> { tab.texts(css(".verdict :is(h1, p.warning)")) }

fn verdict_on(link: Str) -> List<Text> { verdict(open_map(unclear_map(link))) }

test "a link that ld refused isn't said to fit, if its last section may have initial values" {
  expect verdict_on("last-copied") == [
    "Every region seems to fit",
    "The map doesn't show whether .fast takes room in FLASH. If it does, FLASH overflows by 21 bytes.",
  ]
}

test "a link isn't said to fit if its overflow begins at the next region's start" {
  expect verdict_on("overflow-at-next") == [
    "Every region seems to fit",
    "The map doesn't show whether .data takes room in FLASH. If it does, FLASH overflows by 82 bytes.",
  ]
}

test "a link isn't said to fit if it overflows a region that lies inside a larger one" {
  expect verdict_on("slot-inside-flash") == [
    "Every region seems to fit",
    "The map doesn't show whether .rodata takes room in SLOT_A. If it does, SLOT_A overflows by 93 bytes.",
  ]
}

test "a link isn't said to fit if one of its sections couldn't be counted" {
  expect verdict_on("region-of-no-size") == [
    "Every region seems to fit",
    ".bss has an address outside every region, and isn't counted there.",
  ]
}

test "a section that couldn't be counted changes the headline, but no region's badge" {
  tab = open_map(assert_holds.replace("OUTPUT(", ".options 0x1fff7800 0x10\nOUTPUT("))
  expect verdict(tab)[0] == "Every region seems to fit"
  expect tab.texts(css(".region .badge")) == ["Fits", "Fits"]
}

test "an overflow that rests on a guess says so" {
  (link, section, region, overflow) = each(
    ("last-not-copied", ".shared_data", "FLASH", 8),
    ("log-strings-in-empty", ".log_strings", "ITCMRAM", 13),
  )

  expect verdict_on(link) == [
    "{region} seems to overflow by {overflow} bytes",
    "The map doesn't show whether {section} takes room in {region}. If it doesn't, {region} fits, or overflows by less.",
  ]
}

test "a guess's other reading is told even if it overflows by one byte" {
  expect verdict(open_map(one_byte)) == [
    "Every region seems to fit",
    "The map doesn't show whether .tuning takes room in FLASH. If it does, FLASH overflows by 1 byte.",
  ]
}

test "a region that's in doubt both ways has both warnings" {
  expect verdict(open_map(two_guesses)) == [
    "FLASH seems to overflow by 16 bytes",
    "The map doesn't show whether .tuning takes room in FLASH. If it doesn't, FLASH fits, or overflows by less.",
    "The map doesn't show whether .stack_limits takes room in FLASH. If it does, FLASH overflows by 48 bytes.",
  ]
}

test "only a region that's in doubt loses its badge, and a guess that's harmless is just a note" {
  tab = open_map(unclear_map("last-copied"))
  expect tab.texts(css(".region .badge")) == ["Seems to fit", "Fits"]
  drop_map(
    tab,
    "roomy.map",
    unclear_map("last-copied").replace("0x0000000000000190", "0x00000000000001a5"),
  )
  expect verdict(tab) == ["Every region fits"]
  tab.click("Findings")
  expect tab.texts(css(".findings li > *"))[..3] == [
    "Note",
    "The map doesn't show whether .fast takes room in FLASH. It isn't counted there.",
    "Line 24",
  ]
}

test "a section that begins a region isn't sure to take room at its load address" {
  expect verdict(open_map(ethernet)) == [
    "FLASH seems to overflow by 464 bytes",
    "The map doesn't show whether .lwip_sec takes room in FLASH. If it doesn't, FLASH fits, or overflows by less.",
  ]
}

test "a region's first section is a guess even if it really takes room at its load address" {
  expect verdict(open_map(with_debug)) == [
    "FLASH seems to overflow by 760 bytes",
    "The map doesn't show whether .ccmram takes room in FLASH. If it doesn't, FLASH fits, or overflows by less.",
  ]
}

test "a region's first section is counted at a load address that has room, and a note says so" {
  tab = open_map(ethernet.replace("0x0000000000000e00", "0x0000000000010000"))
  expect verdict(tab) == ["Every region fits"]
  expect tab.texts(css(".sum"))[0].starts_with("3,977 used")
  expect listed_findings(tab, saying: guess)
    == ["The map doesn't show whether .lwip_sec takes room in FLASH. It is counted there."]
}

test "a region's first section is sure to be stored if it and its inputs are named like code or data" {
  (section, input) = each((".itcm_text", ".text.rx"), (".eth_data", ".data.rx"))
  tab = open_map(ethernet.replace(".lwip_sec", section).replace(".RxDecripSection", input))
  expect verdict(tab) == ["FLASH overflows by 464 bytes"]
  expect listed_findings(tab, saying: guess).is_empty()
}

test "a region that's made for one section raises no doubt" {
  tab = open_map(config)
  expect verdict(tab) == ["Every region fits"]
  expect tab.texts(css(".sum > b:first-child"))[..3] == ["1,024", "16", "2,441"]
  expect listed_findings(tab, saying: guess).is_empty()
}

test "a region that's made for one section casts no doubt on the next region's overflow" {
  tab = open_map(config.replace("0x0000000000007bf0", "0x0000000000000800"))
  expect verdict(tab) == ["m_text overflows by 480 bytes"]
  expect listed_findings(tab, saying: guess).is_empty()
}

test "a link is wrongly said to fit if it overflows just after a section that fills its region" {
  expect verdict(open_map(unclear_map("overflow-at-next").replace("0x12d", "0x130")))
    == ["Every region fits"]
}

test "a region is still doubted if its first section leaves a byte, or it takes two to fill it" {
  text = each(
    ".text 0x08000000 0x12f",
    ".text 0x08000001 0x12f",
    ".vectors 0x08000000 0x40\n.text 0x08000040 0xf0",
  )
  map = unclear_map("overflow-at-next")
    .replace(".text           0x0000000008000000      0x12d", text)
  expect verdict(open_map(map)) == verdict_on("overflow-at-next")
}

test "a stack that's listed at the heap's address is counted after the heap" {
  (text, headline, ram) = each(
    (
      stack_short,
      "RAM overflows by 2,048 bytes",
      "10,240 used + 0 padding + 0 in gaps = 8,192 bytes + 2,048 over",
    ),
    (stack_fits, "Every region fits", "6,144 used + 0 padding + 2,048 free = 8,192 bytes"),
    (stack_exact, "Every region fits", "8,192 used + 0 padding + 0 free = 8,192 bytes"),
  )

  tab = open_map(text)
  expect verdict(tab) == [headline]
  expect tab.texts(css(".sum")) == ["15 used + 1 padding + 1,008 free = 1,024 bytes", ram]
  expect tab.count(css(".region .badge.warning")) == 0
  expect listed_findings(tab, saying: guess).is_empty()
}

test "a heap and a stack at one address overlap in flash, or if either has some other name" {
  (name, other) = each(("RAM  ", "ROM  "), (".heap ", ".pool "), (".stack_dummy", ".scratch"))
  tab = open_map(stack_fits.replace(name, other))
  expect tab.texts(css(".region .badge")).has("Overlap of 2,048 bytes")
}

fn failures(tab: BrowserTab) -> List<Text> { tab.texts(css(".verdict p.danger")) }

test "an assertion that failed is quoted, and then nothing says that every region fits" {
  tab = open_map(assert_fails)
  quoted: List<Text> = ["The link failed an assertion: “boot code too large”"]
  expect verdict(tab) == ["Every region seems to fit"] and failures(tab) == quoted
  expect tab.texts(css(".region .badge")) == ["Seems to fit", "Seems to fit"]
  expect tab.texts(css(".sum"))[0] == "416 used + 0 padding + 608 free = 1,024 bytes"
  expect listed_findings(tab, only: :error) == quoted and tab.is_visible("Line 58")
  expect not tab.screen().contains("holds")
}

test "an assertion that failed is quoted beside an overflow" {
  tab = open_map(stack_short)
  quoted = "The link failed an assertion: “region RAM overflowed with stack”"
  expect failures(tab) == [quoted]
  expect listed_findings(tab, only: :error)
    == ["RAM has 8,192 bytes, and needs 2,048 more.", quoted]
}

test "several assertions that failed are quoted in the map's order, after all the overflows" {
  tab = open_map(two_assertions)
  expect verdict(tab) == ["FLASH overflows by 160 bytes and RAM overflows by 1,424 bytes"]
  quoted: List<Text> = [
    "The link failed an assertion: “region RAM overflowed with stack”",
    "The link failed an assertion: “region FLASH overflowed with .data and user data”",
  ]
  expect failures(tab) == quoted

  errors = listed_findings(tab, only: :error)
  expect errors[..2]
    == ["FLASH has 256 bytes, and needs 160 more.", "RAM has 8,192 bytes, and needs 1,424 more."]
  expect errors[2..] == quoted and listed_findings(tab)[..4] == errors
  expect tab.texts(css(".findings .link"))[2..4] == ["Line 75", "Line 77"]
}

test "assertions that held aren't shown" {
  tab = open_map(assert_holds)
  expect verdict(tab) == ["Every region fits"] and failures(tab).is_empty()
  expect tab.texts(css(".sum"))[0] == "416 used + 0 padding + 608 free = 1,024 bytes"
  expect listed_findings(tab, only: :error).is_empty()
}

test ".data takes flash though a second section of variables is stored at its address" {
  tab = open_map(data_with_variables)
  expect verdict(tab) == ["FLASH overflows by 176 bytes"]
  expect tab.texts(css(".sum"))[0] == "431 used + 1 padding + 0 in gaps = 256 bytes + 176 over"
  expect listed_findings(tab, only: :warning)
    == ["FLASH has an overlap of 20 bytes, at 0x08000020–0x08000033."]
}

test ".data takes flash though a section of constants is stored at its address" {
  tab = open_map(data_with_constants)
  expect tab.texts(css(".sum"))[0] == "416 used + 0 padding + 608 free = 1,024 bytes"
  expect listed_findings(tab, only: :warning)
    == ["FLASH has an overlap of 16 bytes, at 0x08000010–0x0800001f."]
}

test "room that the script reserves for .data is charged to its variables, and is no overlap" {
  tab = open_map(data_room_reserved)
  expect tab.texts(css(".sum"))[0] == "416 used + 0 padding + 608 free = 1,024 bytes"
  expect listed_findings(tab, only: :warning).is_empty()
    and listed_findings(tab, saying: guess).is_empty()
  tab.click("Pieces")
  expect table_rows(tab) == ["main.o | Application | 416 | 1,401"]
}

test "what only a tool reads takes no flash, though the script gives it an address there" {
  (text, sum) =
    each((comment_in_flash, "4 free = 420 bytes"), (debug_info_in_flash, "608 free = 1,024 bytes"))
  tab = open_map(text)
  expect verdict(tab) == ["Every region fits"]
  expect tab.texts(css(".sum"))[0] == "416 used + 0 padding + {sum}"
  expect listed_findings(tab, only: :warning).is_empty()
    and listed_findings(tab, saying: guess).is_empty()
  tab.click("Pieces")
  expect table_rows(tab) == ["main.o | Application | 416 | 1,401"]
}
