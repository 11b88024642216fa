// Works out which addresses of a region the sections take.
import ./map { Part, Place, Section }

// A part, at the addresses from `start` up to but not including `end`. It `is_initial_values` where
// it's stored, as against where it's used.
pub data Block {
  start: Int,
  end: Int,
  piece: Text?,
  section: Text = "",
  is_initial_values: Bool = false,
  line: Int = 0,
} where start < end

pub fn Block.covers(self, address: Int) -> Bool { @start <= address < @end }

// Whether `block` is all of `part`, in a section that begins at `place`.
spec fn is_placed(block: Block, part: Part, place: Place) -> Bool {
  block.start == place.address + part.offset
    and block.end == block.start + part.size
    and block.piece == part.piece
}

// Returns the region's blocks in the order of their addresses.
pub fn blocks_in(region: Str, sections: [Section]) -> List<Block> {
  // Every part counts where it's used.
  claim every section in sections {
    if section.home.region == region {
      every part in section.parts {
        any block in result { is_placed(block, part, section.home) }
      }
    }
  }

  // An initialized variable also counts where its first value is stored.
  claim every section in sections {
    if section.load is some(load) and load.region == region {
      every part in section.parts {
        any block in result { is_placed(block, part, load) }
      }
    }
  }

  // Nothing else counts.
  claim every block in result {
    any section in sections { comes_from(block, section, region) }
  }

  claim every i in 1..result.size { result[i - 1].start <= result[i].start }

  var blocks = sections.flat_map(section => blocks_of(section, region))
  blocks.sort_by(block => block.start)
  blocks
}

spec fn comes_from(block: Block, section: Section, region: Str) -> Bool {
  place =
    (if block.is_initial_values { section.load } else { some(section.home) }) else return false
  place.region == region and any part in section.parts { is_placed(block, part, place) }
}

fn blocks_of(section: Section, region: Str) -> List<Block> {
  var blocks = List<Block>()
  if section.home.region == region { blocks += place_parts(section, section.home, false) }
  if section.load is some(load) and load.region == region {
    blocks += place_parts(section, load, true)
  }

  blocks
}

fn place_parts(section: Section, place: Place, is_initial_values: Bool) -> List<Block> {
  section.parts.map(part => Block {
    start: place.address + part.offset,
    end: place.address + part.offset + part.size,
    piece: part.piece,
    section: section.name,
    is_initial_values,
    line: part.line,
  })
}

// All that one piece has in one section. It lies between `start` and `end`, but may not fill them.
pub data Holding { section: Text, is_initial_values: Bool, start: Int, end: Int, size: Int = 0 }

// `blocks` have to be in the order of their addresses.
pub fn holdings(blocks: [Block], piece: Str) -> List<Holding> {
  var found = Map<(Text, Bool), Holding>()
  for block in blocks {
    if block.piece != piece { continue }
    empty = Holding {
      section: block.section,
      is_initial_values: block.is_initial_values,
      start: block.start,
      end: block.start,
    }

    edit holding = found.get_or_insert((block.section, block.is_initial_values), empty)

    // Bytes that an earlier block has already covered aren't added again.
    holding.size += max(0, block.end - max(block.start, holding.end))
    holding.end = max(holding.end, block.end)
  }

  found.values()
}
