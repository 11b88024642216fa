import test_tabs { css, wait }
import ../helpers { archived, open_map, table_rows, twins }

with test_tabs

test "the archives' rows add up to what's used" {
  tab = open_map(archived)
  expect tab.texts(css("[role=tab]"))[1..3] == ["Pieces", "Archives"]
  expect tab.texts(css(".sum > :first-child")) == ["3,628", "568"]
  tab.click("Archives")
  expect table_rows(tab) == [
    "libx.a | 2531 | 200",
    "Outside archives | 1029 | 0",
    "app/libapp.a | 51 | 304",
    "bsp/libbsp.a | 17 | 64",
  ]
}

test "archives are told apart by their whole paths, and can be sorted and searched" {
  tab = open_map(twins)
  tab.click("Archives")
  expect table_rows(tab) == [
    "libc.a | 200 | 0",
    "body/libutil.a | 108 | 8",
    "vendor/libutil.a | 30 | 0",
    "Outside archives | 0 | 0",
  ]

  tab.click(css("th button", text: "Archive"))
  expect tab.texts(css("tbody code")) == ["body/libutil.a", "libc.a", "vendor/libutil.a"]
  tab.type(css("input[type=search]"), "vendor")
  wait(1s)
  expect table_rows(tab) == ["vendor/libutil.a | 30 | 0"]
}

test "a map with no archive has only the row for the other pieces" {
  tab = open_map("REGIONS\nROM 0 1K flash\nSECTIONS\n.text 0 ROM\n0 12 main.o")
  tab.click("Archives")
  expect table_rows(tab) == ["Outside archives | 12 | 0"]
}
