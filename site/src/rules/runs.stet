// Cuts a region into runs of bytes that are all filled in the same way. Each address is in exactly
// one run, so nothing that's added up from runs can count a byte twice.
import ./blocks { Block }

// An `overlap` is claimed by several parts. A `gap` is empty but has something after it, and `free`
// is the empty end of a region.
pub type Fill = used | overlap | padding | gap | free

// The `owner` is the block that the bytes are charged to. In an overlap, it's the first to begin.
pub data Run { start: Int, end: Int, fill: Fill, owner: Block? } where start < end

pub fn Run.size(self) -> Int { @end - @start }

// What fills one address, by the definition.
pub spec fn fill_at(blocks: [Block], address: Int) -> Fill {
  claimants = blocks.count(block => block.covers(address) and block.piece is not none)
  if claimants > 1 { return :overlap }
  if claimants == 1 { return :used }
  if blocks.any(block => block.covers(address)) { return :padding }
  if blocks.any(block => block.start > address) { :gap } else { :free }
}

// Whether the runs go from `start` to `end`, each beginning where the last one ended.
pub spec fn are_end_to_end(runs: [Run], start: Int, end: Int) -> Bool {
  if runs.is_empty() { return start == end }
  runs[0].start == start
    and runs[runs.size - 1].end == end
    and every i in 1..runs.size { runs[i - 1].end == runs[i].start }
}

pub spec fn is_true_to(run: Run, blocks: [Block]) -> Bool {
  every address in run.start..run.end { run.fill == fill_at(blocks, address) }
}

// Used bytes are charged to a piece that really holds them, and other bytes to nobody.
pub spec fn is_fairly_charged(run: Run, blocks: [Block]) -> Bool {
  owner = run.owner else return run.fill is not :used | :overlap
  run.fill is :used | :overlap
    and blocks.has(owner)
    and owner.piece is not none
    and owner.start <= run.start
    and run.end <= owner.end
}

// Of the pieces' blocks that have any of the run's bytes, none begins before its owner.
pub spec fn is_charged_to_first(run: Run, blocks: [Block]) -> Bool {
  owner = run.owner else return true
  every block in blocks {
    if block.piece is not none and block.start < run.end and run.start < block.end {
      owner.start <= block.start
    }
  }
}

// Each block has all of the run's bytes, or none of them.
pub spec fn is_undivided(run: Run, blocks: [Block]) -> Bool {
  every block in blocks {
    if block.start < run.end and run.start < block.end {
      block.start <= run.start and run.end <= block.end
    }
  }
}

// Sweeps up through the addresses. `open` has the blocks that have begun but not yet ended.
pub fn cut_into_runs(blocks: [Block], start: Int, end: Int) -> List<Run> {
  require start <= end
  proved require every i in 0..blocks.size {
    every j in 0..i { blocks[j].start <= blocks[i].start }
  }

  claim are_end_to_end(result, start, end)
  claim every run in result { is_true_to(run, blocks) and is_fairly_charged(run, blocks) }
  claim every run in result { is_charged_to_first(run, blocks) }
  claim every run in result { is_undivided(run, blocks) }

  var runs = List<Run>(), open = List<Block>(), next = 0, at = start
  while at < end {
    invariant at <= end and are_end_to_end(runs, start, at)
    invariant every run in runs { is_fairly_charged(run, blocks) }
    invariant every run in runs { is_charged_to_first(run, blocks) }
    invariant every run in runs { is_undivided(run, blocks) }
    invariant 0 <= next <= blocks.size and every i in 0..next { blocks[i].start <= at }
    invariant open == unfinished(blocks[..next], at)

    while next < blocks.size and blocks[next].start <= at {
      if blocks[next].end > at { open.push(blocks[next]) }
      next += 1
    }

    run = run_from(at, open, blocks.get(next)?.start, end)
    prove is_fairly_charged(run, blocks)
    proof first_open_is_first(blocks[..next], at)
    prove is_charged_to_first(run, blocks)
    prove is_undivided(run, blocks)
    proof run_is_true(run, blocks, next, open)
    proof finishing_is_final(blocks[..next], at, run.end)
    at = run.end
    open.retain(block => block.end > at)
    runs.push(run)
  }

  runs
}

// The run that begins at `start` lasts until an open block ends or the next block begins.
fn run_from(start: Int, open: [Block], next_start: Int?, limit: Int) -> Run {
  first_end = open.map(block => block.end).min() else limit
  claimants = open.count(block => block.piece is not none)
  Run {
    start,
    end: min(limit, min(first_end, next_start else limit)),
    fill: fill_for(claimants, not open.is_empty(), next_start is not none),
    owner: open.first_where(block => block.piece is not none),
  }
}

table fill_for(claimants: Size, is_covered: Bool, has_more: Bool) -> Fill {
  0 | false | false => :free
  0 | false | true  => :gap
  0 | true  | _     => :padding
  1 | _     | _     => :used
  _ | _     | _     => :overlap
}

// The same blocks cover every address of a run, so what's true at its start is true throughout.
proof fn run_is_true(run: Run, blocks: [Block], next: Int, open: [Block]) {
  require 0 <= next <= blocks.size
  require every i in 0..next { blocks[i].start <= run.start }
  require every i in next..blocks.size { blocks[i].start >= run.end }
  require open == unfinished(blocks[..next], run.start)
  require every block in open { block.end >= run.end }
  require run.fill == fill_for(
    open.count(block => block.piece is not none),
    not open.is_empty(),
    next < blocks.size,
  )
  claim is_true_to(run, blocks)

  prove every address in run.start..run.end { run.fill == fill_at(blocks, address) } by {
    open_blocks_cover(blocks[..next], run.start, address)
    count_join(
      blocks[..next],
      blocks[next..],
      block => block.covers(address) and block.piece is not none,
    )
  }
}

proof fn open_blocks_cover(begun: [Block], start: Int, address: Int) {
  require every block in begun { block.covers(address) == (block.end > start) }
  claim begun.count(block => block.covers(address) and block.piece is not none)
    == unfinished(begun, start).count(block => block.piece is not none)

  if not begun.is_empty() { open_blocks_cover(begun[..begun.size - 1], start, address) }
}

spec fn unfinished(blocks: [Block], at: Int) -> [Block] { blocks.filter(block => block.end > at) }

proof fn finishing_is_final(blocks: [Block], at: Int, later: Int) {
  require at <= later
  claim unfinished(unfinished(blocks, at), later) == unfinished(blocks, later)

  if not blocks.is_empty() { finishing_is_final(blocks[..blocks.size - 1], at, later) }
}

proof fn first_open_is_first(begun: [Block], at: Int) {
  require every i in 0..begun.size {
    every j in 0..i { begun[j].start <= begun[i].start }
  }

  claim if unfinished(begun, at).first_where(block => block.piece is not none) is some(first) {
    every block in begun {
      if block.piece is not none and block.end > at { first.start <= block.start }
    }
  }

  if not begun.is_empty() { first_open_is_first(begun[..begun.size - 1], at) }
}
