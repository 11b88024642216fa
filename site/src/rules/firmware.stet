// One build of a firmware: its map, and what's worked out from that.
import ./blocks { blocks_in }
import ./charges { charges }
import ./map { MapFile, Memory }
import ./pieces { is_library }
import ./trace { Trace }
import ./usage { Usage, measure }

// Bytes of flash and of working memory, over all the regions of each kind.
pub data Footprint { flash: Int = 0, ram: Int = 0 }

pub fn Footprint.of(self, memory: Memory) -> edit Int {
  if memory is :flash { @flash } else { @ram }
}

pub type Firmware {
  pub readonly map: MapFile,
  pub readonly usages: List<Usage>,
  pub readonly pieces: Map<Text, Footprint>,
  pub readonly trace: Trace,
}

pub fn Firmware.new(take map: MapFile) -> Firmware {
  // Only regions and sections go into the totals, so no number of symbols can change them.
  claim result.usages.size == map.regions.size
  claim every i, usage in result.usages {
    usage.region == map.regions[i] and usage.blocks == blocks_in(usage.region.name, map.sections)
  }

  claim result.trace.references == map.references

  usages = map.regions.map(region => measure(region, map.sections))
  Firmware { pieces: footprints(usages, map), trace: Trace(map.references), usages, map }
}

// A piece is listed even if it's charged nothing, since it may still be a link in a chain.
fn footprints(usages: [Usage], map: MapFile) -> Map<Text, Footprint> {
  var pieces = Map<Text, Footprint>()
  for usage in usages {
    for piece in usage.blocks.filter_map(block => block.piece) {
      _ = pieces.get_or_insert(piece, Footprint {})
    }

    for piece, bytes in charges(usage) {
      pieces.get_or_insert(piece, Footprint {}).of(usage.region.memory) += bytes
    }
  }

  for link in map.references {
    if is_library(link.to) { _ = pieces.get_or_insert(link.to, Footprint {}) }
  }

  pieces
}

pub fn Firmware.footprint(self, piece: Str) -> Footprint { @pieces.get(piece) else Footprint {} }

pub fn Firmware.total_footprint(self, pieces: [Text]) -> Footprint {
  Footprint {
    flash: pieces.sum(piece => @footprint(piece).flash),
    ram: pieces.sum(piece => @footprint(piece).ram),
  }
}
