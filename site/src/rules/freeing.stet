// What a region would get back if some pieces went.
import ./blocks { Block }
import ./map { Memory }
import ./usage { Usage }

// Whether some piece has the address, and none that stays does.
spec fn is_freed(address: Int, blocks: [Block], leaving: [Text]) -> Bool {
  (any block in blocks { block.covers(address) and block.piece is not none })
    and every block in blocks {
      if block.covers(address) and block.piece is some(piece) { leaving.has(piece) }
    }
}

spec fn count_freed(blocks: [Block], leaving: [Text], start: Int, end: Int) -> Int {
  range_list(start, end).count(address => is_freed(address, blocks, leaving))
}

// How many addresses are freed in all the regions of one kind.
pub spec fn freed_in(usages: [Usage], leaving: [Text], memory: Memory) -> Int {
  usages.sum(it => if it.region.memory == memory {
    count_freed(it.blocks, leaving, it.region.origin, it.top())
  } else {
    0
  })
}
