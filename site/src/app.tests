import test_tabs { css, open_tab, role }
import ./helpers { drop_map, open_map, small_map }

with test_tabs

test "the page opens on a sample that overflows, and has one that fits" {
  tab = open_tab("/")
  expect tab.texts(css("h1")) == ["FLASH overflows by 1,236 bytes"]
  expect tab.texts(css(".sum"))[0]
    == "65,898 used + 106 padding + 768 in gaps = 65,536 bytes + 1,236 over"
  expect tab.texts(css(".region .badge"))
    == ["1,236 bytes over", "Fits", "Fits", "Overlap of 32 bytes"]
  tab.click("Fitting")
  expect tab.texts(css("h1")) == ["Every region fits"]
}

test "a dropped file's bytes add up to each region's size" {
  expect open_map(small_map).texts(css(".sum")) == [
    "530 used + 10 padding + 460 free (100 in gaps) = 1,000 bytes",
    "100 used + 0 padding + 100 free = 200 bytes",
  ]
}

test "every region that overflows is in the headline" {
  tab = open_map(small_map.replace("0 1000 flash", "0 639 flash").replace("200 ram", "90 ram"))
  expect tab.texts(css("h1")) == ["ROM overflows by 1 byte and RAM overflows by 10 bytes"]
}

test "a file with a mistake is refused, and what was open stays" {
  tab = open_map(small_map)
  drop_map(tab, "bad.map", "REGIONS\nROM 0 0 flash")
  expect tab.texts(css(".alert"))
    == ["bad.map wasn't opened. Line 2: A region can't have a size of 0."]
  expect tab.texts(css(".file-name")) == ["mine.map"]
  drop_map(tab, "good.map", "\u{feff}REGIONS\nROM 0 1 flash")
  expect tab.count(css(".alert")) == 0
  expect tab.texts(css(".sum")) == ["0 used + 0 padding + 1 free = 1 byte"]
}

test "two files at once are refused" {
  tab = open_map(small_map)
  tab.add_file("other.map", "text/plain", small_map.bytes)
  tab.drop_files(css("h1"), ["mine.map", "other.map"])
  expect tab.texts(css(".alert")) == ["Open one map file at a time."]
}
