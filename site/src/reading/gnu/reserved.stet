// A script that stores .data by AT(address) may reserve that room with a section that has no input.
import ../../rules/map { Part, Place, Section }
import ./listing { script_piece }

// Where a section's first values are stored.
pub data Image { place: Place, size: Int, is_data: Bool }

// If `room` holds any of .data, the script is charged only for what no image fills.
pub fn give_way(edit room: Section, size: Int, images: [Image]) {
  start = room.home.address
  inside = images.filter(
    it => it.place.region == room.home.region
      and it.place.address < start + size
      and start < it.place.address + it.size
  )
  if not inside.any(it => it.is_data) { return }

  var unfilled = List<(Int, Int)>(), covered = 0
  for image in inside.sorted_by(it => it.place.address) {
    offset = image.place.address - start
    unfilled.push((covered, offset))
    covered = max(covered, offset + image.size)
  }

  unfilled.push((covered, size))
  room.parts = unfilled.filter(((from, to)) => from < to).map(((from, to)) => Part {
    offset: from,
    size: to - from,
    piece: script_piece,
    line: room.line,
  })
}
