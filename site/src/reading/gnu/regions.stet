// GNU ld's map lists the regions, but doesn't say which are flash, or which one a section is in.
import ../../rules/map { Length, Memory, Place, Region }
import ../problem { Problem }
import ./listing { Line, number }

// Alignment leaves no more than this between a section and the next.
pub const max_alignment_gap = 4096

const usual_alignments: List<Int> = [1, 2, 4, 8, 16, 32]

// Whether `start` is where ld would usually put the section after one that ends at `end`.
pub fn follows_on(start: Int, end: Int) -> Bool {
  usual_alignments.any(it => start == end.round_up(it))
}

pub fn read_regions(lines: [Line]) -> List<Region> {
  // Two regions with one name would each count the other's sections.
  claim if succeeds { result.all_distinct(region => region.name) }

  var regions = List<Region>()
  for line in lines {
    words = line.text.words().list()
    [name, origin, length, ..] = words else continue
    if name == "*default*" or not origin.starts_with("0x") { continue }
    size = Length.of(number(length, line.number)) else continue
    if regions.any(region => region.name == name) {
      message = "There's already a region called {name}. Does the file hold two maps?"
      fail Problem { line: line.number, message }
    }

    memory = guess_memory(name, words[3..].join(""))
    regions.push(Region {
      name,
      memory,
      origin: number(origin, line.number),
      size,
      line: line.number,
    })
  }

  regions
}

// The name comes first, since many scripts call their flash writable.
fn guess_memory(name: Str, attributes: Str) -> Memory {
  memory_named(name) else if attributes.cut('!').0.has('w') { :ram } else { :flash }
}

fn memory_named(name: Str) -> Memory? {
  lower = name.lower_ascii()
  if lower.contains("flash") or lower.contains("rom") { return :flash }
  if lower.replace("program", " ").replace("param", " ").contains("ram") { return :ram }
  if lower.contains("program") { :flash } else { none }
}

pub fn is_working_memory(name: Str, regions: [Region]) -> Bool {
  regions.any(region => region.name == name and region.memory is :ram)
}

// A region that's written to at startup is working memory, unless its name says that it's flash.
pub fn mark_as_written(edit regions: List<Region>, name: Str) {
  for edit region in regions {
    if region.name == name { region.memory = memory_named(name) else :ram }
  }
}

// Follows the linker through its sections. `next` has where each region's latest section ended.
// A section may also follow on from the `shared` place.
pub type Placer {
  pub readonly regions: List<Region>,
  next: Map<Text, Int> = Map(),
  shared: Place? = none,
}

pub fn Placer.new(take regions: List<Region>) -> Placer { Placer { regions } }

// A section is in the region that it follows on from most closely. In a tie, that's the one that
// really has its address.
pub fn Placer.place(edit self, address: Int, size: Int) -> Place? {
  // Bytes before a region's origin wouldn't be counted, and nor would a section that has no place.
  claim if result is some(place) {
    place.address == address
      and any region in @regions { region.name == place.region and region.origin <= address }
  }

  claim if any region in @regions { region.origin <= address < region.origin + region.size } {
    result is not none
  }

  candidates = @regions.filter_map(
    region => (try @distance(region, address), address >= region.end(), region.name)
  )
  (_, _, region) = try candidates.min()
  @next[region] = address + size
  Place { region, address }
}

// The place of a section's first values. They may be among a region's earlier sections, even those
// that have overflowed it.
pub fn Placer.store(edit self, address: Int, size: Int) -> Place? {
  if @shared?.address == address { return @shared }
  @place(address, size) else @place_in_overflow(address)
}

// Says that ld may not have moved on from `place`, though something is stored there.
pub fn Placer.share(edit self, place: Place?) { @shared = place }

fn Placer.place_in_overflow(self, address: Int) -> Place? {
  region = try @regions.first_where(it => it.end() <= address < (@next.get(it.name) else 0))
  Place { region: region.name, address }
}

fn Placer.distance(self, region: Region, address: Int) -> Int? {
  if address < region.origin { return none }
  next = @next.get(region.name) else region.origin
  distance = address - (if next <= address { next } else { region.origin })
  continues = region.origin < next <= address and distance <= max_alignment_gap
  if @shared is some(shared)
      and shared.region == region.name
      and follows_on(address, shared.address) {
    return min(distance, address - shared.address)
  }

  if address < region.end() or continues { distance } else { none }
}

expect guess_memory("FLASH", "xrw") is :flash and guess_memory("m_text", "xr!w") is :flash
expect guess_memory("m_data", "rw") is :ram and guess_memory("SRAM2", "") is :ram
expect guess_memory("BOOT_ROM", "xrw") is :flash

test "sections that overflow into the next region's addresses stay with their own" {
  var placer = Placer([
    Region { name: "APP", memory: :flash, origin: 0, size: 100 },
    Region { name: "CAL", memory: :flash, origin: 100, size: 100 },
  ])

  expect placer.place(200, 8) is none
  expect placer.place(0, 110)?.region == "APP"
  expect placer.place(112, 8)?.region == "APP"
  expect placer.place(100, 8)?.region == "CAL"
  expect placer.place(90_000, 8) is none
}
