// With link-time optimization, the map doesn't show what a member takes.
import test_tabs { css }
import ../helpers {
  click_piece, listed_findings, open_map, ranked_figures, ranking, toggle_archive,
}
import ../test_maps { lto_application, lto_both, lto_member }

with test_tabs

fn untold(members: Str) -> Text {
  "Link-time optimization moved the bytes of {members} into the optimizer's files."
}

test "link-time optimization hides no caller" {
  expect ranking(open_map(lto_application)) == [
    "fmt | at most 2,139 bytes | From debug.o, fw.ltrans0.ltrans.o and log.o · 2 pieces",
    "crc | 267 bytes | From main.o and fw.ltrans0.ltrans.o · 1 piece",
  ]
}

test "the map can't tell what a call to an optimized member costs" {
  tab = open_map(lto_both)
  expect tab.texts(css("h1")) == ["FLASH overflows by 1,008 bytes"]
  expect ranking(tab) == ["big | can't tell | From main.o · 1 piece"]
  going = "1 piece would go, but the map can't tell what would be freed."
  tab.click("Add big to the total")
  expect tab.texts(css(".ranking p")) == ["Without this call, {going}", untold("big.o")]
  tab.click(css(".call"))
  expect tab.texts(css(".without p")) == ["If main.o stopped using big, {going}", untold("big.o")]
  expect listed_findings(tab, only: :warning, saying: "-flto") == [
    "The bytes of library members that were built for link-time optimization are shown under the optimizer's files. This map has 1 of them: big.o. Link without -flto to see what each takes.",
  ]
}

test "Findings has no warning on optimized members if only the application was optimized" {
  expect listed_findings(open_map(lto_application), saying: "-flto").is_empty()
}

test "an optimized member's call is ranked last, and what it needs is the optimizer's file's call" {
  tab = open_map(lto_member)
  expect ranking(tab) == [
    "dtoa | 2,011 bytes | From fw.ltrans0.ltrans.o · 1 piece",
    "fmt | can't tell | From main.o · 1 piece",
  ]

  tab.click("Add dtoa to the total")
  expect tab.texts(css(".ranking p")) == [
    "Without this call, 1 piece would go, and free 2,011 bytes of flash and 0 bytes of working memory.",
  ]
  tab.click("Add fmt to the total")
  expect tab.texts(css(".ranking p")) == [
    "Without these 2 calls, 2 pieces would go, but the map can't tell what would be freed.",
    untold("fmt.o"),
  ]

  click_piece(tab, "dtoa.o")
  expect tab.texts(css(".origin > div")) == ["fw.ltrans0.ltrans.o in the application"]
  expect not tab.texts(css("aside"))[0].contains("fmt.o")
}

test "a call that has no figure comes after one that frees nothing" {
  text = lto_member.replace(
    "libx.a(dtoa.o)                fmt.o (symbol from plugin)",
    "libx.a(dtoa.o)  ",
  )
  expect ranked_figures(open_map(text)) == ["dtoa | 0 bytes", "fmt | can't tell"]
}

test "without a cross reference table, an optimized member is still known, and keeps its reference" {
  tab = open_map(lto_member.cut_text("Cross Reference").0)
  expect ranking(tab) == ["fmt | can't tell | From main.o · 2 pieces"]
  click_piece(tab, "dtoa.o")
  expect tab.texts(css(".chain li > div"))
    == ["main.o in the application", "fmt.o in libx.a", "dtoa.o in libx.a"]
}

test "an optimized member that's marked as one's own is a caller, as a loose file is" {
  tab = open_map(lto_member.replace("libx.a(dtoa.o)", "liby.a(dtoa.o)"))
  toggle_archive(tab, "libx.a")
  expect ranking(tab) == ["dtoa | 2,011 bytes | From fmt.o and fw.ltrans0.ltrans.o · 1 piece"]
  expect listed_findings(tab, saying: "-flto").is_empty()
}

test "a loose file that has an optimized member's name keeps its own references" {
  // It's optimized too, or else has sections and no mark.
  text = each(
    lto_member.replace("LOAD main.o", "LOAD main.o\nLOAD fmt.o"),
    lto_member.replace("LOAD main.o", "LOAD fmt.o").replace(" main.o", " fmt.o")
      + "dtoa  libx.a(dtoa.o)\n    fmt.o",
  )
  expect ranking(open_map(text))[0].contains("fmt.o")
}

test "a plain member isn't taken for an optimized file that has its name" {
  tab = open_map(lto_application.replace("log.o", "crc.o"))
  expect ranking(tab)[1].starts_with("crc | 267 bytes")
    and listed_findings(tab, saying: "-flto").is_empty()
}
