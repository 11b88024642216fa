// One build of a firmware: its map, and what's worked out from that.
import ./blocks { blocks_in }
import ./charges { bytes_owned, charges }
import ./copies { is_firm_chain, pulls_nothing, references_that_pull }
import ./map { MapFile, Memory, Reference }
import ./pieces { is_library, is_marked, is_member }
import ./trace { Route, Trace, is_chain_to, is_no_worse, no_chain_is_better, no_chain_is_missed }
import ./usage { Usage, measure }

// Bytes of flash and of working memory, over all the regions of each kind.
pub data Footprint { flash: Int = 0, ram: Int = 0 }

pub fn Footprint.of(self, memory: Memory) -> edit Int {
  if memory is :flash { @flash } else { @ram }
}

// What's shown for one piece, and for all of them. A piece that isn't listed takes nothing.
pub spec fn taken_by(piece: Text, pieces: Map<Text, Footprint>, memory: Memory) -> Int {
  footprint = pieces.get(piece) else return 0
  if memory is :flash { footprint.flash } else { footprint.ram }
}

pub spec fn taken_by_all(pieces: Map<Text, Footprint>, memory: Memory) -> Int {
  pieces.values().sum(it => if memory is :flash { it.flash } else { it.ram })
}

// The used bytes of all the regions of one kind, and those of them that are charged to one piece.
pub spec fn used_in(usages: [Usage], memory: Memory) -> Int {
  usages.sum(it => if it.region.memory == memory { it.used } else { 0 })
}

spec fn owned_by(piece: Text, usages: [Usage], memory: Memory) -> Int {
  usages.sum(it => if it.region.memory == memory { bytes_owned(it.runs, piece) } else { 0 })
}

// In each memory, the pieces add up to the regions' used bytes, and each has just its own.
spec fn account_for(pieces: Map<Text, Footprint>, usages: [Usage]) -> Bool {
  every memory: Memory {
    taken_by_all(pieces, memory) == used_in(usages, memory) and every piece: Text {
      taken_by(piece, pieces, memory) == owned_by(piece, usages, memory)
    }
  }
}

// There are three sets of references, each within the last:
//
// - `map.references` has all that the map records.
// - `pulling` follows those that can make the linker read a piece. It lacks any that the
//   optimizer's file speaks for, and any that pulls nothing in because its piece has a spare copy.
// - `kept` follows those that can keep a piece in memory. It also lacks any with discarded code in
//   it.
//
// Only those two traces depend on `own`, the archives that are marked as the application's.
pub type Firmware {
  pub readonly map: MapFile,
  pub readonly usages: List<Usage>,
  pub readonly pieces: Map<Text, Footprint>,
  pub readonly own: Set<Text>,
  pub readonly pulling: Trace,
  pub readonly kept: Trace,
}
  claim account_for(@pieces, @usages)
  claim every link: Reference {
    @pulling.references.has(link)
      == (@map.references.has(link)
        and not link.is_left_out(@own)
        and not pulls_nothing(link, @map, @own))
  }
  claim @kept.references == @pulling.references.filter(link => @map.is_kept(link))
  claim identical(@pulling.own, @own) and identical(@kept.own, @own)

pub fn Firmware.new(take map: MapFile, own: Set<Text> = Set()) -> Firmware {
  // Only regions and sections go into the totals, so no number of symbols can change them.
  claim result.usages.size == map.regions.size
  claim every i, usage in result.usages {
    usage.region == map.regions[i] and usage.blocks == blocks_in(usage.region.name, map.sections)
  }

  claim result.map.references == map.references and result.map.discarded == map.discarded
  claim result.map.discarded_symbols == map.discarded_symbols and identical(result.own, own)

  usages = map.regions.map(region => measure(region, map.sections))
  (pulling, kept) = traces(map, own)
  Firmware { pieces: footprints(usages, map), own, pulling, kept, usages, map }
}

// Takes just these archives to be the application's own code.
pub fn Firmware.set_own(edit self, own: Set<Text>) {
  claim identical(@own, own)

  // No mark changes any bytes, or which pieces are listed.
  claim identical(@map, old @map) and identical(@usages, old @usages)
  claim identical(@pieces, old @pieces)

  @own = own
  (@pulling, @kept) = traces(@map, own)
}

// A firmware's `pulling` and `kept`.
fn traces(map: MapFile, own: Set<Text>) -> (Trace, Trace) {
  pulling = Trace(references_that_pull(map, own), own)
  kept = Trace(pulling.references.filter(link => map.is_kept(link)), own)
  (pulling, kept)
}

// A member is listed even if it's charged nothing, since it may still be a link in a chain.
fn footprints(usages: [Usage], map: MapFile) -> Map<Text, Footprint> {
  claim account_for(result, usages)

  var pieces = Map<Text, Footprint>()
  for at, usage in usages {
    invariant account_for(pieces, usages[..at])

    for piece in usage.blocks.filter_map(block => block.piece) {
      invariant account_for(pieces, usages[..at])

      _ = pieces.get_or_insert(piece, Footprint {})
    }

    add_charges(edit pieces, charges(usage), usage.region.memory)
  }

  for link in map.references {
    invariant account_for(pieces, usages)

    if is_member(link.to) { _ = pieces.get_or_insert(link.to, Footprint {}) }
  }

  pieces
}

fn add_charges(edit pieces: Map<Text, Footprint>, charged: Map<Text, Int>, memory: Memory) {
  claim every kind: Memory {
    taken_by_all(pieces, kind) - taken_by_all(old pieces, kind)
      == if kind == memory { charged.values().sum() } else { 0 }
  }

  claim every kind: Memory {
    every piece: Text {
      taken_by(piece, pieces, kind) - taken_by(piece, old pieces, kind)
        == if kind == memory { charged.get(piece) else 0 } else { 0 }
    }
  }

  for piece, bytes in charged {
    invariant every kind: Memory {
      taken_by_all(pieces, kind) - taken_by_all(old pieces, kind)
        == if kind == memory {
          charged.values().sum() - _rest.entry_list().sum(it => it.value)
        } else {
          0
        }
    }

    invariant every kind: Memory {
      every name: Text {
        taken_by(name, pieces, kind) - taken_by(name, old pieces, kind)
          == if kind == memory and not _rest.has(name) { charged.get(name) else 0 } else { 0 }
      }
    }

    pieces.get_or_insert(piece, Footprint {}).of(memory) += bytes
  }
}

pub fn Firmware.footprint(self, piece: Str) -> Footprint {
  claim result.flash == owned_by(piece, @usages, :flash)
  claim result.ram == owned_by(piece, @usages, :ram)

  @pieces.get(piece) else Footprint {}
}

// Whether it's a library piece that no chain keeps.
pub fn Firmware.is_unexplained(self, piece: Str) -> Bool {
  is_library(piece, @own) and not @kept.pulls.has(piece)
}

// Why no call is ranked, by the narrowest set of references that still has one.
pub type NoCalls = all_discarded | all_have_spare_copies | none_recorded

pub fn Firmware.why_no_calls(self) -> NoCalls {
  if @pulling.references.any(link => link.is_library_call(@own)) { return :all_discarded }

  // The optimizer's file speaks only for libraries, so only a spare copy keeps a call from pulling.
  if @map.references.any(link => link.is_library_call(@own)) { return :all_have_spare_copies }
  :none_recorded
}

// Other pieces' references to `piece`. Those that pull nothing in or keep nothing are here too,
// since someone who searches the code will find them. One that the optimizer's file speaks for
// isn't, since it would be here twice.
pub fn Firmware.references_to(self, piece: Str) -> List<Reference> {
  @map.references.filter(
    link => link.to == piece and link.from != piece and not link.is_left_out(@own)
  )
}

// A request is the shortest chain there can be, and wins a tie, so it's always the piece's pull.
pub fn Firmware.is_requested(self, piece: Str) -> Bool {
  claim result
    == (is_library(piece, @own)
      and any link in @kept.references { link.is_request() and link.to == piece })

  @kept.pulls.get(piece) is some(pull) and pull.reference.is_request()
}

// The chain to show for `piece`. It has a discarded piece or symbol in it only if every chain does.
pub fn Firmware.chain_to(self, piece: Str) -> List<Reference>? {
  claim if result is some(chain) { is_chain_to(piece, chain, @pulling.references, @own) }
  claim if @kept.pulls.has(piece) { result is some(chain) and avoids_discarded(chain, @map) }

  if @kept.pulls.has(piece) { @kept.chain_to(piece) } else { @pulling.chain_to(piece) }
}

spec fn avoids_discarded(chain: [Reference], map: MapFile) -> Bool {
  every link in chain {
    not map.discarded.has(link.from)
      and not map.discarded.has(link.to)
      and not map.discarded_symbols.has((link.to, link.symbol))
  }
}

// If the map records any chain to a piece, one is shown, and it blames nothing that was discarded
// unless that chain does too.
pub proof fn no_needless_blame(firmware: Firmware, piece: Str, chain: [Reference]) {
  require is_chain_to(piece, chain, firmware.map.references, firmware.own)
  require every link in chain { not link.is_left_out(firmware.own) }
  claim firmware.chain_to(piece) is not none
  claim if avoids_discarded(chain, firmware.map) {
    firmware.chain_to(piece) is some(shown) and avoids_discarded(shown, firmware.map)
  }

  no_piece_loses_its_chain(firmware, piece, chain)
}

// A reference that pulls nothing in can be done without, since another chain reaches its piece.
proof fn no_piece_loses_its_chain(firmware: Firmware, piece: Str, chain: [Reference]) {
  require is_chain_to(piece, chain, firmware.map.references, firmware.own)
  require every link in chain { not link.is_left_out(firmware.own) }
  claim firmware.pulling.pulls.has(piece)
  claim if avoids_discarded(chain, firmware.map) { firmware.kept.pulls.has(piece) }

  last = chain.size - 1
  if last > 0 {
    no_piece_loses_its_chain(firmware, chain[last].from, chain[..last])
  }

  prove every route: Route {
    if is_firm_chain(piece, route.path, firmware.map, firmware.own) {
      firmware.pulling.pulls.has(piece) and firmware.kept.pulls.has(piece)
    }
  } by {
    if is_firm_chain(piece, route.path, firmware.map, firmware.own) {
      no_chain_is_missed(firmware.pulling, piece, route.path)
      no_chain_is_missed(firmware.kept, piece, route.path)
    }
  }
}

// A marked archive's member needs no explanation, and a chain can only begin with it.
pub proof fn marked_member_is_not_pulled_in(firmware: Firmware, member: Str, piece: Str) {
  require is_marked(member, firmware.own)
  claim not firmware.is_unexplained(member) and firmware.chain_to(member) is none
  claim if firmware.chain_to(piece) is some(chain) {
    every link in chain { link.to != member }
  }
}

// The chain that's shown is a shortest one, and the link command wins a tie. Only a chain that has
// discarded code in it can be better, and then the one that's shown has none.
pub proof fn shown_chain_is_best(firmware: Firmware, piece: Str, chain: [Reference]) {
  require is_chain_to(piece, chain, firmware.pulling.references, firmware.own)
  claim firmware.chain_to(piece) is some(shown)
    and (is_no_worse(shown, chain)
      or (avoids_discarded(shown, firmware.map) and not avoids_discarded(chain, firmware.map)))

  no_chain_is_better(firmware.pulling, piece, chain)
  if avoids_discarded(chain, firmware.map) { no_chain_is_better(firmware.kept, piece, chain) }
}
