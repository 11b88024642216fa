import test_tabs { css }
import ../helpers { open_map }

with test_tabs

const unclear = embed "../reading/gnu/unclear/"

// The headline for one of scripts/relink.py's links, and the warnings under it.
fn verdict_on(link: Str) -> List<Text> {
  (_, bytes) = unclear.first_where(it => it.0 == "{link}.txt") else panic("the link is saved")
  open_map(bytes.utf8_lossy().cut_last_text("----\n").1 else "")
    .texts(css(".verdict :is(h1, p.warning)"))
}

test "a link that ld refused isn't said to fit, if its last section may have initial values" {
  expect verdict_on("last-copied") == [
    "Every region seems to fit",
    "The map doesn't show whether .fast takes room in FLASH. If it does, FLASH overflows by 21 bytes.",
  ]
}

test "nor is one whose overflow begins at the next region's start" {
  expect verdict_on("overflow-at-next") == [
    "Every region seems to fit",
    "The map doesn't show whether .data takes room in FLASH. If it does, FLASH overflows by 82 bytes.",
  ]
}

test "nor one whose region lies inside a larger one" {
  expect verdict_on("slot-inside-flash") == [
    "Every region seems to fit",
    "The map doesn't show whether .rodata takes room in SLOT_A. If it does, SLOT_A overflows by 93 bytes.",
  ]
}

test "nor one that has a section which couldn't be counted" {
  expect verdict_on("region-of-no-size") == [
    "Every region seems to fit",
    ".bss has an address outside every region, and isn't counted there.",
  ]
}

test "an overflow that rests on a guess says so" {
  (link, section, region, overflow) = each(
    ("last-not-copied", ".shared_data", "FLASH", 8),
    ("log-strings-in-empty", ".log_strings", "ITCMRAM", 13),
  )

  expect verdict_on(link) == [
    "{region} seems to overflow by {overflow} bytes",
    "The map doesn't show whether {section} takes room in {region}. If it doesn't, {region} fits, or overflows by less.",
  ]
}
