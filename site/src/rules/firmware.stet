// One build of a firmware: its map, and what's worked out from that.
import ./blocks { blocks_in }
import ./charges { charges }
import ./map { MapFile, Memory, Reference }
import ./pieces { is_library }
import ./trace { Trace, is_chain_to, no_chain_is_missed }
import ./usage { Usage, measure }

// Bytes of flash and of working memory, over all the regions of each kind.
pub data Footprint { flash: Int = 0, ram: Int = 0 }

pub fn Footprint.of(self, memory: Memory) -> edit Int {
  if memory is :flash { @flash } else { @ram }
}

// `recorded` follows every reference in the map, and `kept` only those that can keep a piece.
pub type Firmware {
  pub readonly map: MapFile,
  pub readonly usages: List<Usage>,
  pub readonly pieces: Map<Text, Footprint>,
  pub readonly recorded: Trace,
  pub readonly kept: Trace,
}
  claim @recorded.references == @map.references
  claim @kept.references == @map.references.filter(link => @map.is_kept(link))

pub fn Firmware.new(take map: MapFile) -> Firmware {
  // Only regions and sections go into the totals, so no number of symbols can change them.
  claim result.usages.size == map.regions.size
  claim every i, usage in result.usages {
    usage.region == map.regions[i] and usage.blocks == blocks_in(usage.region.name, map.sections)
  }

  claim result.map.references == map.references and result.map.discarded == map.discarded
  claim result.map.discarded_symbols == map.discarded_symbols

  usages = map.regions.map(region => measure(region, map.sections))
  recorded = Trace(map.references)
  kept = Trace(map.references.filter(link => map.is_kept(link)))
  Firmware { pieces: footprints(usages, map), recorded, kept, usages, map }
}

// A piece is listed even if it's charged nothing, since it may still be a link in a chain.
fn footprints(usages: [Usage], map: MapFile) -> Map<Text, Footprint> {
  var pieces = Map<Text, Footprint>()
  for usage in usages {
    for piece in usage.blocks.filter_map(block => block.piece) {
      _ = pieces.get_or_insert(piece, Footprint {})
    }

    for piece, bytes in charges(usage) {
      pieces.get_or_insert(piece, Footprint {}).of(usage.region.memory) += bytes
    }
  }

  for link in map.references {
    if is_library(link.to) { _ = pieces.get_or_insert(link.to, Footprint {}) }
  }

  pieces
}

pub fn Firmware.footprint(self, piece: Str) -> Footprint { @pieces.get(piece) else Footprint {} }

pub fn Firmware.total_footprint(self, pieces: [Text]) -> Footprint {
  Footprint {
    flash: pieces.sum(piece => @footprint(piece).flash),
    ram: pieces.sum(piece => @footprint(piece).ram),
  }
}

// Whether it's a library piece that no chain keeps.
pub fn Firmware.is_unexplained(self, piece: Str) -> Bool {
  is_library(piece) and not @kept.pulls.has(piece)
}

// A request is the shortest chain there can be, and wins a tie, so it's always the piece's pull.
pub fn Firmware.is_requested(self, piece: Str) -> Bool {
  @kept.pulls.get(piece) is some(pull) and pull.reference.is_request()
}

// The chain to show for `piece`. It has a discarded piece or symbol in it only if every chain does.
pub fn Firmware.chain_to(self, piece: Str) -> List<Reference>? {
  claim if result is some(chain) { is_chain_to(piece, chain, @map.references) }

  if @kept.pulls.has(piece) { @kept.chain_to(piece) } else { @recorded.chain_to(piece) }
}

spec fn avoids_discarded(chain: [Reference], map: MapFile) -> Bool {
  every link in chain {
    not map.discarded.has(link.from)
      and not map.discarded.has(link.to)
      and not map.discarded_symbols.has((link.to, link.symbol))
  }
}

// If the map records any chain to a piece, one is shown, and it blames nothing that was discarded
// unless that chain does too.
pub proof fn no_needless_blame(firmware: Firmware, piece: Str, chain: [Reference]) {
  require is_chain_to(piece, chain, firmware.map.references)
  claim firmware.chain_to(piece) is not none
  claim if avoids_discarded(chain, firmware.map) {
    firmware.chain_to(piece) is some(shown) and avoids_discarded(shown, firmware.map)
  }

  no_chain_is_missed(firmware.recorded, piece, chain)
  if avoids_discarded(chain, firmware.map) { no_chain_is_missed(firmware.kept, piece, chain) }
}
