import test_tabs { css, open_tab }
import ../helpers { drop_map, listed_findings, open_map }
import ../test_maps { no_cref, small_map, with_debug }

with test_tabs

test "the sample's findings are listed, with the most serious first" {
  expect listed_findings(open_tab("/")) == [
    "FLASH has 65,536 bytes, and needs 1,236 more.",
    "FLASH and CALIB run into each other for 1,236 bytes.",
    "CALIB has an overlap of 32 bytes, at 0x08010300–0x0801031f.",
    "No recorded reference leads from the application to version.o.",
    "FLASH has a gap of 768 bytes, at 0x08000100–0x080003ff.",
    "RAM has a gap of 1,248 bytes, at 0x20001520–0x200019ff.",
    "CALIB has a gap of 448 bytes, at 0x08010440–0x080105ff.",
  ]
}

test "a finding leads to its explanation and to its line" {
  tab = open_map(small_map.replace("from 600", "from 500"))
  tab.click("Findings")
  tab.click("Explain")
  expect tab.texts(css("aside h2")) == ["Overlap: 20 bytes"]
  tab.click("Line 9")
  expect tab.has_text(css("[role=tabpanel]"), "400 50 libc.a(write.o)")
}

test "initialized variables that have no place in flash are pointed out" {
  tab = open_map(small_map.replace(" from 600 ROM", ""))
  tab.click("Findings")
  expect tab.has_text(
    css(".findings"),
    "initial values of .data are stored, so no flash is counted",
  )
}

test "a section with no load address is taken to need one if it's .sdata, but not if it's .noinit" {
  data_line = ".data 0x1000 RAM from 600 ROM"
  tab = open_map(small_map.replace(data_line, ".sdata 0x1000 RAM"))
  expect listed_findings(tab, only: :warning, saying: "initial values") == [
    "The map doesn't say where the initial values of .sdata are stored, so no flash is counted for them.",
  ]

  drop_map(tab, "next.map", small_map.replace(data_line, ".noinit 0x1000 RAM"))
  expect tab.texts(css(".file-name")) == ["next.map"]
  expect listed_findings(tab, saying: "initial values").is_empty()
}

test "regions that only touch have no findings" {
  tab = open_map("REGIONS\nA 0 16 flash\nB 16 16 ram")
  tab.click("Findings")
  expect tab.has_text(css("[role=tabpanel]"), "There are no overflows, overlaps or gaps")
}

test "a discarded piece needs no reason, but a piece that only discarded code needs does" {
  tab = open_map(with_debug)
  expect listed_findings(tab, saying: ".o").is_empty()
  drop_map(tab, "next.map", no_cref)
  expect listed_findings(tab, saying: ".o")
    == ["The map doesn't record what keeps fmt.o.", "The map doesn't record what keeps dtoa.o."]
}
