import ../../rules/firmware { Firmware }
import ../../test_maps { dead_first, debug_kept, overflowing, with_debug, without_debug }

test "the totals agree with the linker's own" {
  [flash, ram] = Firmware(read_gnu_map(overflowing)).usages else panic("there are two regions")
  expect (flash.overflow, flash.used + flash.padding + flash.gaps) == (38, 118)
  expect (ram.overflow, ram.used + ram.padding + ram.gaps) == (0, 432)
  expect (flash.padding, flash.overlapping, ram.padding) == (7 + 3 + 4, 0, 4)
}

test "initialized variables take flash, but zeroed ones, the stack and merged strings don't" {
  pieces = Firmware(read_gnu_map(overflowing)).pieces
  expect pieces.map((piece, it) => (piece, it.flash, it.ram)) == [
    ("linker script", 4, 256),
    ("main.o", 6 + 37 + 5 + 4 + 4, 4 + 4 + 132 + 8),
    ("libfmt.a(format.o)", 6 + 17 + 10, 10),
    ("libfmt.a(divide_with_a_long_name.o)", 11, 0),
  ]
}

test "the included members or the cross reference table give the references, and both give each once" {
  text = each(
    overflowing,
    overflowing.cut_text("Cross Reference").0,
    overflowing.cut_text("Allocating").1 else "",
  )
  expect read_gnu_map(text).references.map(it => "{it.from} {it.symbol} {it.to}").sorted() == [
    "libfmt.a(format.o) divide_by_ten libfmt.a(divide_with_a_long_name.o)",
    "main.o format_number libfmt.a(format.o)",
  ]
}

test "two users of a symbol that nothing defines don't need each other" {
  expect read_gnu_map(overflowing + "weak_hook   libfmt.a(format.o)\n    main.o\n").references.size
    == 2
}

test "a symbol lasts until the next, and its other names are as long" {
  sizes = Map.of(read_gnu_map(overflowing).symbols, it => (it.name, it.size))
  expect sizes.get(each("divide_by_ten", "div10")) == 11 and sizes.get("history") == 100
}

test "a last section that follows zeroed ones takes flash only if it's named like code or data" {
  (name, overflow) = each((".buffers", 38), (".ramfunc", 38 + 16))
  section = "{name} 0x200001b0 0x10 load address 0x08000076\n {name} 0x200001b0 0x10 main.o"
  expect Firmware(read_gnu_map(overflowing.replace("/DISCARD/", section))).usages[0].overflow
    == overflow
}

test "a section that has the thread's zeros among others takes room" {
  inputs = " .tbss 0x200001b0 0x4 main.o\n .bss 0x200001b4 0xc main.o"
  ram = Firmware(
    read_gnu_map(overflowing.replace("/DISCARD/", ".zeros 0x200001b0 0x10\n{inputs}"))
  ).usages[1]
  expect ram.used + ram.padding + ram.gaps == 432 + 16
}

test "a section outside every region is remarked on" {
  expect read_gnu_map(overflowing).remarks.is_empty()
  expect read_gnu_map(overflowing.replace("/DISCARD/", ".options 0x1fff7800 0x10")).remarks
    == [".options has an address outside every region, and isn't counted there."]
}

test "a section that's used outside every region still takes the flash that stores it, once" {
  section = ".itcm 0x1000 0x10 load address 0x08000076\n .itcm 0x1000 0x10 main.o"
  firmware = Firmware(read_gnu_map(overflowing.replace("/DISCARD/", section)))
  expect firmware.usages.map(it => (it.region.memory, it.overflow, it.overlapping))
    == [(:flash, 38 + 16, 0), (:ram, 0, 0)]
  expect firmware.map.remarks.size == 1
}

test "a section that's stored outside every region still takes working memory" {
  firmware =
    Firmware(read_gnu_map(overflowing.replace("address 0x0000000008000060", "address 0x90000000")))
  expect firmware.usages.map(it => it.used + it.padding + it.gaps) == [118 - 22, 432]
  expect firmware.map.remarks.size == 1
}

test "a section that's stored elsewhere in its own region doesn't make that working memory" {
  text = overflowing
    .replace("FLASH", "APP")
    .replace(
      "/DISCARD/",
      ".boot 0x08000000 0x8 load address 0x08000076\n .text 0x08000000 0x8 main.o",
    )
  expect read_gnu_map(text).regions[0].memory is :flash
}

expect read_gnu_map(overflowing.cut_text("\n.bss").0) fails Problem { .. }

expect read_gnu_map(
  overflowing.replace("\nFLASH ", "\n*default* ").replace("\nRAM ", "\n*default* ")
) fails Problem { line: none, message: "Its linker script has no MEMORY regions." }

expect read_gnu_map(overflowing.replace("0x0000000000000050", "0x0001000000000001")) fails Problem {
  line: 28,
  ..,
}

test "two maps in one file are refused" {
  expect read_gnu_map(overflowing + overflowing) fails Problem {
    line: 184,
    message: "There's already a region called FLASH. Does the file hold two maps?",
  }
}

test "a piece is discarded only if none of its bytes are left" {
  expect read_gnu_map(with_debug).discarded.keys().sorted() == ["debug.o", "libx.a(big.o)"]
  expect read_gnu_map(each(overflowing, without_debug, debug_kept)).discarded.is_empty()
}

fn is_discarded_despite(section: Str, address: Str, size: Str) -> Bool {
  listing = "{section} {address} 0x8\n {section} {address} {size} debug.o"
  read_gnu_map(with_debug.replace("/DISCARD/", listing)).discarded.has("debug.o")
}

test is_discarded_despite {
  ".debug_info", "0x0", "0x8"        => true
  ".ARM.attributes", "0x0", "0x8"    => true
  ".comment", "0x08000af8", "0x8"    => true
  ".init_array", "0x08000af8", "0x0" => true
  ".init_array", "0x08000af8", "0x8" => false
  ".options", "0x1fff7800", "0x8"    => false
  ".tbss", "0x20000960", "0x8"       => false
}

test "a piece whose only string was merged with another's isn't discarded" {
  map = read_gnu_map(with_debug.replace("0xc libx.a(fmt.o)", "0xc debug.o"))
  expect map.discarded.keys() == ["libx.a(big.o)"]
}

test "a discarded piece's line may be wrapped, and its name may have spaces" {
  entry = " .text.a_very_long_name\n    0x0 0x21 My Project/unused.o\nMemory Configuration"
  expect read_gnu_map(overflowing.replace("Memory Configuration", entry)).discarded.keys()
    == ["My Project/unused.o"]
}

fn users_of(symbol: Str, text: Str) -> List<Text> {
  read_gnu_map(text).references.filter(it => it.symbol == symbol).map(it => "{it.from} {it.to}")
}

test "a reference to a discarded function is read, even if a discarded piece got there first" {
  text = with_debug
    .replace("libx.a(fmt.o) (dtoa)", each("main.o (wide)", "debug.o (dtoa)"))
    .replace("Memory Configuration", " .text.wide 0x0 0x6 libx.a(dtoa.o)\nMemory Configuration")
  expect users_of("wide", text + "wide  libx.a(dtoa.o)\n    main.o") == ["main.o libx.a(dtoa.o)"]
}

test "a reference is read if only the list of included members vouches for its symbol" {
  text = with_debug.replace("main.o (crc)", each("main.o (crc_abi)", "debug.o (crc_abi)"))
  expect users_of("crc_abi", text + "crc_abi  libx.a(crc.o)\n    main.o")
    .has("main.o libx.a(crc.o)")
}

test "a reference to a thread's variable is read" {
  section = ".tbss 0x20000960 0x4\n .tbss 0x20000960 0x4 libx.a(big.o)\n    0x20000960 errno"
  text = with_debug.replace("/DISCARD/", section) + "errno  libx.a(big.o)\n    log.o"
  expect users_of("errno", text) == ["log.o libx.a(big.o)"]
}

// With -fcommon, the table lists every piece that defines a variable, with the latest first.
test "a discarded piece's copy of a common variable doesn't hide its users" {
  definers = each("libx.a(dtoa.o)", "libx.a(big.o)\n    libx.a(dtoa.o)")
  expect users_of("z", with_debug + "z  {definers}\n    main.o") == ["main.o libx.a(dtoa.o)"]
}

test "a discarded copy of a function doesn't take the users of the one that was kept" {
  text = with_debug.replace(".text.big ", ".text.dtoa ")
  expect users_of("dtoa", text) == ["libx.a(fmt.o) libx.a(dtoa.o)", "libx.a(big.o) libx.a(dtoa.o)"]
}

test "a plain section's name defines no symbol" {
  expect users_of("text", with_debug + "text  libx.a(crc.o)\n    log.o").is_empty()
}

fn references_in(entry: Str) -> List<Text> {
  read_gnu_map("{overflowing}\nArchive member included\n{entry}").references
    .filter(it => it.to == "l.a(x.o)")
    .map(it => "{it.from}: {it.symbol}")
}

test references_in {
  "l.a(x.o)  (f)"                  => ["link command: f"]
  "l.a(x.o)\n    (f(int, char))"   => ["link command: f(int, char)"]
  "l.a(x.o)  (x86)/main.o (f)"     => ["(x86)/main.o: f"]
  "l.a(x.o)  (--whole-archive)"    => []
  "l.a(x.o)\n   (--whole-archive)" => []
}

test "a member that --whole-archive included is known, on one line or two" {
  entry = each("l.a(x.o)  (--whole-archive)", "l.a(x.o)\n   (--whole-archive)")
  expect read_gnu_map("{overflowing}\nArchive member included\n{entry}").whole_members.keys()
    == ["l.a(x.o)"]
}

// Whether crc.o's reference to `symbol` in dtoa.o is to a discarded symbol.
fn is_symbol_discarded(symbol: Str, section: Str, member: Str) -> Bool {
  entry = " {section} 0x0 0x4 libx.a({member})\nMemory Configuration"
  map = read_gnu_map(
    dead_first.replace("(dtoa_hex)", "({symbol})").replace("Memory Configuration", entry)
  )
  map.is_to_discarded_symbol(map.references[1])
}

test is_symbol_discarded {
  "f", ".text.f", "dtoa.o"                       => true
  "f", ".rodata.f", "dtoa.o"                     => true
  "f", ".text.unlikely.f", "dtoa.o"              => true
  "f.lto_priv.0", ".text.f.lto_priv.0", "dtoa.o" => true
  "f", ".text.f", "fmt.o"                        => false
  "f", ".text.printf", "dtoa.o"                  => false
  "f", ".text.f.cold", "dtoa.o"                  => false
  "text", ".text", "dtoa.o"                      => false
  "dtoa", ".text.unlikely.dtoa", "dtoa.o"        => false
  "main", ".text.main", "dtoa.o"                 => false
}

// The script's bytes of FLASH, and the bytes that overlap, with these sections after the others.
// .data is stored at 0x08000060, and has 22 bytes.
fn reserved_by(sections: Str) -> (Int, Int) {
  firmware = Firmware(read_gnu_map(overflowing.replace("/DISCARD/", sections)))
  (firmware.footprint("linker script").flash - 4, firmware.usages[0].overlapping)
}

const second_image: Str =
  ".data2 0x200001b0 0x4 load address 0x08000076\n .data 0x200001b0 0x4 main.o"

test reserved_by {
  ".image 0x08000060 0x8"                           => (0, 0)
  ".image 0x08000060 0x20"                          => (10, 0)
  ".image 0x08000060 0x20\n{second_image}"          => (6, 0)
  ".image 0x08000060 0x4\n 0x08000060 0x4 LONG 0x1" => (0, 4)
  ".page 0x08000078 0x8\n{second_image}"            => (6, 2)
}

test "a buffer that's given .data's load address isn't stored there, if zeros after it have it too" {
  sections = """
    .buffers 0x200001b0 0x4 load address 0x08000060
     .buffers 0x200001b0 0x4 main.o
    .zeros 0x200001b4 0x4 load address 0x08000060
     .bss 0x200001b4 0x4 main.o
    """
  expect reserved_by(sections) == (0, 0)
}

test "room can be reserved before .data is listed, even past the end of the region" {
  firmware =
    Firmware(read_gnu_map(overflowing.replace("\n.data ", "\n.image 0x08000060 0x16\n.data ")))
  expect firmware.pieces == Firmware(read_gnu_map(overflowing)).pieces
  expect firmware.map.remarks.is_empty()
}
