// A toy linker, which lays sections out in regions, and lists them as GNU ld does.
import ../../findings { findings_of }
import ../../rules/firmware { Firmware }
import ./reader { read_gnu_map }

// A `reserved` section is NOLOAD, though the script gives it a place to be stored.
type Nature = stored | copied | blank | reserved | thread_zeros | for_debugger

// Some names tell what a section is, and some don't.
table Kind     | section: Str   | input: Str     | nature: Nature {
  code         | ".text"        | ".text"        | :stored
  vectors      | ".vectors"     | ".vectors"     | :stored
  variables    | ".data"        | ".data"        | :copied
  fast_code    | ".fast"        | ".fast"        | :copied
  can_stack    | ".can_stack"   | ".can_stack"   | :copied
  zeros        | ".bss"         | ".bss"         | :blank
  buffers      | ".buffers"     | ".buffers"     | :blank
  shared_data  | ".shared_data" | ".shared_data" | :blank
  descriptors  | ".lwip_sec"    | ".rx"          | :reserved
  thread_zeros | ".tbss"        | ".tbss"        | :thread_zeros
  thread_errno | "tbss"         | ".tbss.errno"  | :thread_zeros
  comment      | ".comment"     | ".comment"     | :for_debugger
  log_strings  | ".log_strings" | ".rodata.log"  | :for_debugger
}

type Words = Int where 1 <= it <= 8

// A section goes in the first flash or working memory, or else in the second.
data Drawn { kind: Kind, words: Words, is_in_second: Bool = false }

// `next` is where the linker will put the region's next section, and `sections` has the sizes of
// those so far.
data Area { name: Text, origin: Int, size: Int, next: Int, sections: List<Int> = [] }

fn area(name: Text, origin: Int, size: Int) -> Area { Area { name, origin, size, next: origin } }

// Takes room in the region, and returns its address.
fn Area.claim_room(edit self, size: Int) -> Int {
  address = @next.round_up(4)
  @next = address + size
  @sections.push(size)
  address
}

fn entry(kind: Kind, address: Int, size: Int, load: Int? = none) -> Text {
  numbers = "0x{address.hex(8)} 0x{size.hex(1)}"
  stored: Text = if load is some(at) { " load address 0x{at.hex(8)}" } else { "" }
  "{kind.section} {numbers}{stored}\n {kind.input} {numbers} main.o\n"
}

// Returns the map. The areas are a flash and a working memory, and then any second ones. Each of
// the `headers` is a region that's made for one section. The `reserves` are the names and sizes of
// (COPY) sections, which end the working memory, and are all listed at one address.
fn link(
  edit areas: List<Area>,
  sections: [Drawn],
  headers: [Area] = [],
  reserves: [(Text, Int)] = [],
) -> Text {
  var listing = headers.map(it => entry(:vectors, it.origin, it.size)).join("")

  // A section gets a load address from the one before it, if that's in its region and has one.
  var copied_to: Int? = none
  for section in sections {
    (kind, size) = (section.kind, section.words * 4)
    (flash, ram) = if section.is_in_second and areas.size > 2 { (2, 3) } else { (0, 1) }
    if kind.nature is :copied | :reserved {
      copied_to = ram
    } else if kind.nature is not :blank or copied_to != ram {
      copied_to = none
    }

    listing += match kind.nature {
      :stored => entry(kind, areas[flash].claim_room(size), size)
      :copied => entry(kind, areas[ram].claim_room(size), size, load: areas[0].claim_room(size))
      :blank | :reserved =>
        entry(kind, areas[ram].claim_room(size), size, load: copied_to.map(_ => areas[0].next))
      :thread_zeros => entry(kind, areas[0].next, size)

      // One that's just as long as the real section at address 0 couldn't be told from it.
      :for_debugger => entry(kind, 0, size + 1)
    }
  }

  address = areas[1].next
  for (name, size) in reserves {
    _ = areas[1].claim_room(size)
    numbers = "0x{address.hex(8)} 0x{size.hex(1)}"
    listing += "{name} {numbers} load address 0x{areas[0].next.hex(8)}\n {name} {numbers} main.o\n"
  }

  regions =
    (areas + headers).map(it => "{it.name} 0x{it.origin.hex(8)} 0x{it.size.hex(8)}").join("\n")
  "Memory Configuration\n{regions}\nLinker script and memory map\n{listing}OUTPUT(toy.elf)"
}

const program: List<Drawn> = [Drawn { kind: :vectors, words: 4 }, Drawn { kind: :code, words: 8 }]

fn takes_room(section: Drawn) -> Bool {
  section.kind.nature is :stored | :copied | :blank | :reserved
}

test "just the sections that take room are in memory, wherever the others are listed" (
  before: List<Drawn>,
  after: List<Drawn>,
) {
  sections = before.filter(it => not takes_room(it)) + program + after
  var areas: List<Area> = [area("FLASH", each(0, 0x800_0000), 1024), area("RAM", 0x2000_0000, 1024)]
  expect read_gnu_map(link(edit areas, sections)).sections.map(it => it.name)
    == sections.filter(takes_room).map(it => "{it.kind.section}")
}

fn is_doubted(region: Str, firmware: Firmware) -> Bool {
  findings_of(firmware).any(it => it.severity is :warning and it.text.contains("room in {region}."))
}

// The owner accepts one mistake. If a region overflows after a first section that fills it exactly,
// the rest is taken to be in the region that begins where it ends.
fn is_excused(region: Area, areas: [Area]) -> Bool {
  areas.any(
    full => full.sections.first() == full.size
      and full.sections.size > 1
      and areas.any(
        next => next.origin == full.origin + full.size and (region == full or region == next)
      )
  )
}

fn expect_right_or_doubted(drawn: List<Drawn>, size: Int) {
  (flash, ram) = (0x800_0000, 0x2000_0000)

  // The second regions follow the first ones, begin with them, or are far away.
  (second_flash, second_ram) = each((flash + size, ram + size), (flash, ram), (0x900_0000, 0))
  var areas: List<Area> = [
    area("FLASH", flash, size),
    area("RAM", ram, size),
    area("CAL", second_flash, 64),
    area("TCM", second_ram, 24),
  ]

  firmware = Firmware(read_gnu_map(link(edit areas, program + drawn)))

  // Only a wrong guess can leave a section that takes room without a region.
  expect firmware.map.remarks.all(remark => remark.starts_with(".log_strings"))
    or areas.any(it => is_doubted(it.name, firmware))
  for i, usage in firmware.usages {
    expect usage.overflow == max(0, areas[i].next - usage.region.end())
      or is_doubted(usage.region.name, firmware)
      or is_excused(areas[i], areas)
  }
}

test "each region overflows by what the page says, unless the page says that it can't tell" (
  drawn: List<Drawn>,
  room: Words,
) {
  // One section can fill a region of the second size.
  expect_right_or_doubted(drawn, each(32 + room * 8, room * 4))
}

fn first(kind: Kind, words: Words) -> Drawn { Drawn { kind, words } }

fn second(kind: Kind, words: Words) -> Drawn { Drawn { kind, words, is_in_second: true } }

test "a section that overflows may be stored just where one of the next region's is" {
  expect_right_or_doubted(
    [
      first(:fast_code, 3), first(:fast_code, 7), second(:code, 3), first(:fast_code, 4),
      second(:vectors, 1), first(:code, 3),
    ],
    48,
  )
}

test "zeros at address 0 aren't mistaken for the log strings before them" {
  expect_right_or_doubted(
    [first(:log_strings, 6), second(:zeros, 6), second(:can_stack, 1), second(:fast_code, 1)],
    40,
  )
}

test "buffers that overflow to the next region's start may still have nothing to load" {
  expect_right_or_doubted(
    [first(:code, 3), first(:buffers, 7), first(:fast_code, 7), first(:buffers, 3)],
    56,
  )
}

test "an ordinary layout leaves no doubt, whether or not it fits" (
  drawn: List<Drawn>,
  room: Words,
) {
  sections = program + drawn.filter(it => it.kind is :code | :variables | :zeros | :comment)
  var areas: List<Area> = [
    area("FLASH", each(0, 0x800_0000), 32 + room * 8),
    area("RAM", 0x2000_0000, room * 8),
  ]
  firmware = Firmware(read_gnu_map(link(edit areas, sections)))
  for i, usage in firmware.usages {
    expect usage.overflow == max(0, areas[i].next - usage.region.end())
    expect not is_doubted(usage.region.name, firmware)
  }
}

test "a flash that begins with regions that are each made for one section leaves no doubt" (
  sizes: List<Words>,
  drawn: List<Drawn>,
  room: Words,
) {
  var headers = List<Area>(), origin = each(0, 0x800_0000)
  for i, words in sizes {
    headers.push(area("HEADER{i}", origin, words * 4))
    origin += words * 4
  }

  var areas: List<Area> = [area("FLASH", origin, 32 + room * 8), area("RAM", 0x2000_0000, room * 8)]
  sections = program + drawn.filter(it => it.kind is :code | :variables | :zeros | :comment)
  firmware = Firmware(read_gnu_map(link(edit areas, sections, headers: headers)))
  expect firmware.map.guesses.is_empty()
  expect firmware.usages.map(it => it.overflow)
    == (areas + headers).map(it => max(0, it.next - it.origin - it.size))
}

// The bytes that were claimed in each region are its used bytes, with nothing to warn of.
fn expect_just_as_linked(areas: [Area], firmware: Firmware) {
  expect firmware.usages.map(it => (it.used, it.overlapping, it.overflow))
    == areas.map(it => (it.sections.sum(), 0, max(0, it.next - it.origin - it.size)))
  expect firmware.map.remarks.is_empty()
}

test "a heap and a stack at one address each take their own working memory, and no flash" (
  drawn: List<Drawn>,
  room: Words,
  heap: Words?,
  stack: Words,
) {
  sections = program + drawn.filter(it => it.kind is :code | :variables | :zeros | :comment)
  (heap_name, stack_name) = each((".heap", ".stack_dummy"), ("HEAP", ".ustack"))
  pair: List<(Text, Int)> = [(heap_name, (heap else 0) * 4), (stack_name, stack * 4)]
  reserves = each(pair, pair.reversed(), pair + [(".irq_stack", 8)])
  var areas: List<Area> = [area("FLASH", 0x800_0000, 64), area("RAM", 0x2000_0000, room * 8)]
  firmware = Firmware(read_gnu_map(link(edit areas, sections, reserves: reserves)))
  expect_just_as_linked(areas, firmware)
  expect firmware.map.guesses.is_empty()

  in_ram = firmware.usages[1].blocks.map(it => it.section)
  expect heap is none or in_ram.find(stack_name) == in_ram.find(heap_name).map(at => at + 1)
}

test "a stack stays in the heap's region, though the heap ends where the next region begins" {
  var areas: List<Area> = [
    area("FLASH", 0x800_0000, 64),
    area("RAM", 0x2000_0000, 32),
    area("SRAM2", 0x2000_0020, 32),
  ]

  text = link(edit areas, program, reserves: [(".heap", 32), (".stack", 8)])
  firmware = Firmware(read_gnu_map(text))
  expect_just_as_linked(areas, firmware)
  expect firmware.map.guesses.is_empty()
}

// After `.data : AT(_etext)`, ld's next address in flash is still the one where .data is stored. So
// more variables or code can be stored there too, and constants or reserved room follow on from it.
type Follower = variables | fast_code | constants | reserved

// Returns the map, and how many sections are stored at each address of FLASH. Code comes first.
fn link_at_one_load(
  regions: Str,
  code: Int,
  data: Int,
  followers: [(Follower, Words)],
) -> (Text, List<Int>) {
  (flash, ram) = (0x800_0000, 0x2000_0000)
  var listing = entry(:code, flash, code) + entry(:variables, ram, data, load: flash + code)
  var stored: List<(Int, Int)> = [(0, code), (code, data)], next = code, next_in_ram = ram + data
  for (follower, words) in followers {
    size = words * 4
    if follower is :variables | :fast_code {
      kind: Kind = if follower is :variables { :variables } else { :fast_code }
      listing += entry(kind, next_in_ram, size, load: flash + code).replace(".data", ".data2")
      stored.push((code, size))
      next_in_ram += size
      continue
    }

    if follower is :constants {
      listing += entry(:vectors, flash + next, size)
      stored.push((next, size))
    } else {
      listing += ".image 0x{(flash + next).hex(8)} 0x{size.hex(1)}\n"
      stored.push((next + size, 0))
    }

    next += size
  }

  end = stored.map(((start, size)) => start + size).max() else 0
  (
    "Memory Configuration\n{regions}\nLinker script and memory map\n{listing}OUTPUT(toy.elf)",
    List.filled_by(end, at => Int(stored.count(((start, size)) => start <= at < start + size))),
  )
}

test ".data takes both memories, and just what's stored with it overlaps it, whatever follows" (
  code: Words,
  data: Words,
  followers: List<(Follower, Words)>,
  room: Words,
) {
  // FLASH may end before .data does, or before it begins, and another region may begin there.
  size = room * 8 + 2
  next = each("", "CAL 0x{(0x800_0000 + size).hex(8)} 0x1000")
  regions = "FLASH 0x08000000 0x{size.hex(1)}\nRAM 0x20000000 0x1000\n{next}"
  (text, depths) = link_at_one_load(regions, code * 4, data * 32, followers)
  firmware = Firmware(read_gnu_map(text))
  for usage in firmware.usages[..2] {
    expect usage.blocks.filter(it => it.section == ".data").map(it => (it.end - it.start, it.piece))
      == [(data * 32, some("main.o"))]
  }

  flash = firmware.usages[0]
  expect (flash.used, flash.overflow) == (depths.size, max(0, depths.size - size))
  expect flash.overlapping == depths.count(depth => depth > 1)
  expect firmware.footprint("main.o").flash == depths.count(depth => depth > 0)
  expect firmware.map.remarks.is_empty()
}

const for_tools: List<Text> = [
  ".comment", ".debug", ".debug_info", ".debug_line_str", ".debug_rnglists", ".zdebug_str", ".stab",
  ".stabstr", ".ARM.attributes", ".riscv.attributes", ".gnu.attributes",
]

type ForTools = Int where 0 <= it < for_tools.size
type Spot = zero | in_flash | in_ram | in_ram_with_load | outside

fn extra_section(name: Str, spot: Spot, offset: Int, size: Int) -> Text {
  (flash, ram) = (0x800_0000 + offset, 0x2000_0000 + offset)
  listed = match spot {
    :zero => entry(:comment, 0, size)
    :in_flash => entry(:comment, flash, size)
    :in_ram => entry(:comment, ram, size)
    :in_ram_with_load => entry(:comment, ram, size, load: flash)
    :outside => entry(:comment, 0x9000_0000, size)
  }

  listed.replace(".comment", name).replace("main.o", "extra.o")
}

test "a tool's sections change no figure or finding, at any address" (
  drawn: List<Drawn>,
  extras: List<(ForTools, Spot, u8, Words)>,
  room: Words,
) {
  sections = program + drawn.filter(it => it.kind is :code | :variables | :zeros)
  var areas: List<Area> = [area("FLASH", 0x800_0000, 32 + room * 8), area("RAM", 0x2000_0000, 64)]
  listing = extras
    .map(((name, spot, offset, words)) => extra_section(for_tools[name], spot, offset, words * 4))
    .join("")
  text = link(edit areas, sections)
  plain = Firmware(read_gnu_map(text))
  firmware = Firmware(read_gnu_map(text.replace("OUTPUT(", "{listing}OUTPUT(")))
  expect_just_as_linked(areas, firmware)
  expect firmware.pieces == plain.pieces and findings_of(firmware) == findings_of(plain)
}

test "a section whose name is only like a tool's is in memory" {
  name = each(".debug_monitor", ".debug_info_table", ".comments", ".stable", ".ble.attributes")
  var areas: List<Area> = [area("FLASH", 0x800_0000, 256), area("RAM", 0x2000_0000, 64)]
  extra = extra_section(name, each(:in_flash, :in_ram), 48, 8)
  firmware = Firmware(read_gnu_map(link(edit areas, program).replace("OUTPUT(", "{extra}OUTPUT(")))
  expect firmware.usages.sum(it => it.used) == 48 + 8
}
