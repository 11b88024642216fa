// Checks what's inferred from real maps against what ld and objdump said of the same links.
// scripts/relink.py has each link's layout, and writes these files.
import ../../rules/firmware { Firmware }
import ./reader { read_gnu_map }
import ../../test_maps { clear_links }

data Link { name: Text, rams: List<Text>, report: Text, headers: Text, firmware: Firmware }

// Runs the rest of a test once for each link. The reader is given nothing but the map.
fn each_link() -> Link {
  (name, bytes) = clear_links[each(0..clear_links.size)]
  text = bytes.utf8_lossy()
  [rams, report, headers, map] = text.split_text("----\n").list() else panic("it has four parts")
  Link { name, rams: words_of(rams)[2..], report, headers, firmware: Firmware(read_gnu_map(map)) }
}

fn words_of(line: Str) -> List<Text> { line.words().list().map(word => "{word}") }

// How far ld got into a region, by --print-memory-usage. That writes 0 as "0 GB".
fn Link.reached(self, region: Str) -> Int? {
  [count, unit, ..] = words_of(try @report.cut_text(" {region}:").1) else return none
  (try count.to_int()) * (if unit == "KB" { 1024 } else { 1 })
}

fn Link.overflow(self, region: Str) -> Int? {
  rest = @report.cut_text("region `{region}' overflowed by").1 else return 0
  words_of(rest)[0].to_int()
}

data Header { name: Text, is_copied: Bool }

// The sections that take room in memory. Each thread has its own .tbss, somewhere else.
fn Link.sections(self) -> List<Header> {
  @headers.lines()
    .filter(line => line.contains("ALLOC") and not line.ends_with("ALLOC, THREAD_LOCAL"))
    .map(line => {
      [_, name, _, address, load, ..] = words_of(line) else panic("objdump gives both addresses")
      Header { name, is_copied: line.contains("LOAD") and load != address }
    })
}

test "each region is as full as ld says, and overflows by as much" {
  link = each_link()
  for usage in link.firmware.usages {
    name = usage.region.name

    // ld's total leaves out what AT(address) stores, which here is .data, though it does take
    // flash.
    left_out = if link.name == "stored-by-address.txt" and name == "FLASH" { 37 } else { 0 }
    expect link.reached(name) == usage.used + usage.padding + usage.gaps - left_out
    expect link.overflow(name) == usage.overflow
    expect usage.overlapping == 0
  }
}

test "the sections in memory, and those with something to load, are the linked file's" {
  link = each_link()
  map = link.firmware.map
  expect map.sections.map(it => Header { name: it.name, is_copied: it.load is not none })
    == link.sections()
  expect map.remarks.is_empty()
}

test "working memory is told from flash" {
  link = each_link()
  expect link.firmware.map.regions.filter(it => it.memory is :ram).map(it => it.name) == link.rams
}
