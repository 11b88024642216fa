// A toy linker, which lays sections out in regions, and lists them as GNU ld does.
import ./reader { read_gnu_map }

type Nature = stored | copied | blank | thread_zeros | for_debugger

// Some names tell what a section is, and some don't.
table Kind     | section: Str   | input: Str     | nature: Nature {
  code         | ".text"        | ".text"        | :stored
  vectors      | ".vectors"     | ".vectors"     | :stored
  variables    | ".data"        | ".data"        | :copied
  fast_code    | ".fast"        | ".fast"        | :copied
  can_stack    | ".can_stack"   | ".can_stack"   | :copied
  zeros        | ".bss"         | ".bss"         | :blank
  buffers      | ".buffers"     | ".buffers"     | :blank
  shared_data  | ".shared_data" | ".shared_data" | :blank
  thread_zeros | ".tbss"        | ".tbss"        | :thread_zeros
  thread_errno | "tbss"         | ".tbss.errno"  | :thread_zeros
  comment      | ".comment"     | ".comment"     | :for_debugger
  log_strings  | ".log_strings" | ".rodata.log"  | :for_debugger
}

type Words = Int where 1 <= it <= 8
data Drawn { kind: Kind, words: Words }
data Area { name: Text, origin: Int, size: Int }

// `next` is where the linker will put the region's next section.
data Filling { area: Area, next: Int }

// Takes room in the region, and returns its address.
fn Filling.claim_room(edit self, size: Int) -> Int {
  address = @next.round_up(4)
  @next = address + size
  address
}

fn entry(kind: Kind, address: Int, size: Int, load: Int? = none) -> Text {
  numbers = "0x{address.hex(8)} 0x{size.hex(1)}"
  stored: Text = if load is some(at) { " load address 0x{at.hex(8)}" } else { "" }
  "{kind.section} {numbers}{stored}\n {kind.input} {numbers} main.o\n"
}

fn map_of(areas: [Area], sections: [Drawn]) -> Text {
  var fillings = areas.map(area => Filling { area, next: area.origin }), listing = ""
  for section in sections {
    (kind, size) = (section.kind, section.words * 4)
    listing += match kind.nature {
      :stored => entry(kind, fillings[0].claim_room(size), size)
      :copied => entry(kind, fillings[1].claim_room(size), size, load: fillings[0].claim_room(size))
      :blank => entry(kind, fillings[1].claim_room(size), size, load: fillings[0].next)
      :thread_zeros => entry(kind, fillings[0].next, size)

      // One that's just as long as the real section at address 0 couldn't be told from it.
      :for_debugger => entry(kind, 0, size + 1)
    }
  }

  regions = areas.map(it => "{it.name} 0x{it.origin.hex(8)} 0x{it.size.hex(8)}").join("\n")
  "Memory Configuration\n{regions}\nLinker script and memory map\n{listing}OUTPUT(toy.elf)"
}

const program: List<Drawn> = [Drawn { kind: :vectors, words: 4 }, Drawn { kind: :code, words: 8 }]

fn takes_room(section: Drawn) -> Bool { section.kind.nature is :stored | :copied | :blank }

test "just the sections that take room are in memory, wherever the others are listed" (
  before: List<Drawn>,
  after: List<Drawn>,
) {
  sections = before.filter(it => not takes_room(it)) + program + after
  areas = [
    Area { name: "FLASH", origin: each(0, 0x800_0000), size: 1024 },
    Area { name: "RAM", origin: 0x2000_0000, size: 1024 },
  ]

  expect read_gnu_map(map_of(areas, sections)).sections.map(it => it.name)
    == sections.filter(takes_room).map(it => "{it.kind.section}")
}
