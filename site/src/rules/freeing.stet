// What a region would get back if some pieces went.
import ./blocks { Block }
import ./map { Memory }
import ./runs { Run, are_end_to_end }
import ./usage { Usage, describes }

part proofs/freeing

// Whether some piece has the address, and none that stays does.
spec fn is_freed(address: Int, blocks: [Block], leaving: [Text]) -> Bool {
  (any block in blocks { block.covers(address) and block.piece is not none })
    and every block in blocks {
      if block.covers(address) and block.piece is some(piece) { leaving.has(piece) }
    }
}

spec fn count_freed(blocks: [Block], leaving: [Text], start: Int, end: Int) -> Int {
  range_list(start, end).count(address => is_freed(address, blocks, leaving))
}

// How many addresses are freed in all the regions of one kind.
pub spec fn freed_in(usages: [Usage], leaving: [Text], memory: Memory) -> Int {
  usages.sum(it => if it.region.memory == memory {
    count_freed(it.blocks, leaving, it.region.origin, it.top())
  } else {
    0
  })
}

// A region's runs by the piece that's charged for them, so that a saving need look at no others.
pub fn runs_by_owner(runs: [Run]) -> Map<Text, List<Run>> {
  claim are_by_owner(result, runs)

  var owned = Map<Text, List<Run>>()
  for at, run in runs {
    invariant are_by_owner(owned, runs[..at])

    if run.owner?.piece is some(piece) { owned.get_or_insert(piece, []).push(run) }
  }

  owned
}

pub spec fn are_by_owner(owned: Map<Text, List<Run>>, runs: [Run]) -> Bool {
  every piece: Text {
    (owned.get(piece) else []) == runs.filter(run => run.owner?.piece == piece)
  }
}

pub fn memory_freed(
  usages: [Usage],
  owned: [Map<Text, List<Run>>],
  leaving: [Text],
  memory: Memory,
) -> Int {
  proved require owned.size == usages.size
  proved require every i, usage in usages { are_by_owner(owned[i], usage.runs) }
  claim result == freed_in(usages, leaving, memory)

  var freed = 0
  for i, usage in usages {
    if usage.region.memory == memory { freed += bytes_freed(usage, owned[i], leaving) }
  }

  freed
}

fn bytes_freed(usage: Usage, owned: Map<Text, List<Run>>, leaving: [Text]) -> Int {
  proved require are_by_owner(owned, usage.runs)
  claim result == count_freed(usage.blocks, leaving, usage.region.origin, usage.top())

  gone = Set.of(leaving)
  proof freed_runs_add_up(usage.runs, usage.blocks, leaving, usage.region.origin, usage.top())
  proof owned_runs_are_all(usage.runs, usage.blocks, leaving, gone)
  proof owners_add_up(gone.keys(), usage.runs, owned, usage.blocks, gone)

  var freed = 0
  pieces = gone.keys()
  for at, piece in pieces {
    invariant freed
      == pieces[..at].sum(it => freed_length(owned.get(it) else [], usage.blocks, gone))

    if owned.get(piece) is some(runs) { freed += freed_among(runs, usage.blocks, gone) }
  }

  freed
}

fn freed_among(runs: [Run], blocks: [Block], gone: Set<Text>) -> Int {
  claim result == freed_length(runs, blocks, gone)

  runs.sum(run => if frees(run, blocks, gone) { run.size() } else { 0 })
}

// What a saving would do for a region's overflow.
pub type Relief = covers | covers_if_moved(address: Int) | falls_short(bytes: Int)

// Alignment seldom leaves a gap as wide as this.
const wide_gap = 32

// Bytes that are freed before a fixed address bring nothing beyond it any lower.
pub fn relief(usage: Usage, leaving: [Text]) -> Relief {
  freed = bytes_freed(usage, runs_by_owner(usage.runs), leaving)
  if freed < usage.overflow { return :falls_short(usage.overflow - freed) }
  fixed = usage.runs.filter_map(fixed_address).last() else return :covers
  gone = Set.of(leaving)
  beyond = usage.runs.filter(run => run.start >= fixed and frees(run, usage.blocks, gone))
  if beyond.sum(run => run.size()) >= usage.overflow { :covers } else { :covers_if_moved(fixed) }
}

// A map doesn't say which addresses are fixed, but a wide gap or an overlap is a sign of one.
fn fixed_address(run: Run) -> Int? {
  if run.fill is :overlap { return run.start }
  if run.fill is :gap and run.size() >= wide_gap { run.end } else { none }
}

// Only in an overlap can anything but its owner still have a run.
fn frees(run: Run, blocks: [Block], gone: Set<Text>) -> Bool {
  owner = run.owner?.piece else return false
  gone.has(owner)
    and (run.fill is :used
      or not blocks.any(
        it => it.covers(run.start) and it.piece is some(piece) and not gone.has(piece)
      ))
}
