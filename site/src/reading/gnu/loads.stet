// Where sections' first values are stored, and the rule on .data.
//
// .data always takes room at its load address. A script that stores it by AT(address) doesn't move
// ld on past it, so other sections may be listed there too:
//
// - One that has that load address too is in .data's region. If it has contents, they overlap.
// - The region's next section may follow on from that address, and so overlap it as well.
// - One that has no input is only room that the script reserves, and gives way to it.
import ../../rules/map { Part, Place }
import ./contents { Answer, has_contents }
import ./listing { Output, script_piece }
import ./placing { Placed }
import ./regions { Placer }

fn is_data(output: Output) -> Bool { output.name == ".data" }

// A load address at which a section may have `contents`. It has no `place` if it's outside every
// region, or isn't counted.
pub data Load { address: Int, contents: Answer, place: Place? = none }

pub fn Load.is_counted(self) -> Bool { @contents is :surely | :probably }

// The load addresses that .data has had so far.
pub data DataLoads { addresses: Set<Int> = Set() }

// The load of the section that's `at` that position, unless it surely has nothing to store.
pub fn find_load(outputs: [Output], at: Int, edit seen: DataLoads, edit placer: Placer) -> Load? {
  output = outputs[at]
  address = try output.load
  if is_data(output) {
    place = placer.store(address, output.size)
    seen.addresses.add(address)
    placer.share(place)
    return Load { address, contents: :surely, place }
  }

  contents = has_contents(outputs, at, seen.addresses.has(address), placer.regions)
  if contents is :surely_not { return none }
  var load = Load { address, contents }
  if load.is_counted() { load.place = placer.store(address, output.size) }
  load
}

// The bytes that a section's first values take.
pub data Image { place: Place, size: Int, is_data: Bool }

pub fn image_of(section: Placed) -> Image? {
  Image {
    place: try section.stored_at(),
    size: section.output.size,
    is_data: is_data(section.output),
  }
}

// If the section is reserved room that holds any of .data, returns its parts: just what no image
// fills, which is charged to the script.
pub fn give_way(section: Placed, images: [Image]) -> List<Part>? {
  if not is_reserved_room(section) { return none }
  (room, home) = (section.output, try section.home)
  inside = images.filter(
    it => it.place.region == home.region
      and it.place.address < home.address + room.size
      and home.address < it.place.address + it.size
  )
  if not inside.any(it => it.is_data) { return none }

  var parts = List<Part>(), covered = 0
  for image in inside.sorted_by(it => it.place.address) {
    offset = image.place.address - home.address
    if covered < offset { parts.push(unfilled(room, covered, offset)) }
    covered = max(covered, offset + image.size)
  }

  if covered < room.size { parts.push(unfilled(room, covered, room.size)) }
  parts
}

// A heap or a stack that's in a group needs all its room.
fn is_reserved_room(section: Placed) -> Bool {
  section.grouping is :alone
    and section.stored_at() is none
    and section.output.inputs.all(input => input.piece is none)
}

fn unfilled(room: Output, from: Int, to: Int) -> Part {
  Part { offset: from, size: to - from, piece: script_piece, line: room.line }
}
