// Adds up how a region's bytes are used.
import ./blocks { Block, blocks_in }
import ./map { Region, Section }
import ./runs {
  Fill, Run, are_end_to_end, cut_into_runs, fill_at, is_charged_to_first, is_fairly_charged,
  is_true_to, is_undivided,
}

// `used` includes `overlapping` once, and `free` includes `gaps`.
pub type Usage {
  pub readonly region: Region,
  pub readonly blocks: List<Block>,
  pub readonly runs: List<Run>,
  pub readonly used: Int,
  pub readonly overlapping: Int,
  pub readonly padding: Int,
  pub readonly free: Int,
  pub readonly gaps: Int,
  pub readonly overflow: Int,
}
  // In a region that fits, the overflow is 0, and the three add up to its size.
  claim @used + @padding + @free == @region.size + @overflow
  claim @used >= 0 and @padding >= 0 and @free >= 0 and @overflow >= 0
  claim @used == owned_length(@runs)
  // Each address is in one run, which says what fills it.
  claim are_end_to_end(@runs, @region.origin, @region.end() + @overflow)
  claim every run in @runs { describes(run, @blocks) }
  // The overflow is exact: with that many more bytes everything would fit, and with one fewer it
  // wouldn't.
  claim every block in @blocks { block.end <= @region.end() + @overflow }
  claim @overflow == 0 or any block in @blocks { block.end == @region.end() + @overflow }

pub spec fn describes(run: Run, blocks: [Block]) -> Bool {
  is_true_to(run, blocks) and is_fairly_charged(run, blocks) and is_undivided(run, blocks)
}

// Where the region ends, or its contents do if that's later.
pub fn Usage.top(self) -> Int { @region.end() + @overflow }

// Counting addresses, and not the things that are at them, is what makes a byte count only once.
spec fn count_addresses(blocks: [Block], start: Int, end: Int, fill: Fill) -> Int {
  range_list(start, end).count(address => fill_at(blocks, address) == fill)
}

spec fn Usage.addresses(self, fill: Fill) -> Int {
  count_addresses(@blocks, @region.origin, @top(), fill)
}

pub fn measure(region: Region, sections: [Section]) -> Usage {
  claim result.region == region and result.blocks == blocks_in(region.name, sections)
  claim result.used == result.addresses(:used) + result.addresses(:overlap)
  claim result.overlapping == result.addresses(:overlap)
  claim result.padding == result.addresses(:padding)
  claim result.free == result.addresses(:free) + result.addresses(:gap)
  claim result.gaps == result.addresses(:gap)
  claim every run in result.runs { is_charged_to_first(run, result.blocks) }

  blocks = blocks_in(region.name, sections)
  top = max(region.end(), blocks.map(block => block.end).max() else 0)
  runs = cut_into_runs(blocks, region.origin, top)
  prove every fill: Fill {
    length_of(runs, fill) == count_addresses(blocks, region.origin, top, fill)
  } by {
    total_counts_addresses(runs, blocks, region.origin, top, fill)
  }

  proof totals_add_up(runs, region.origin, top)
  proof used_bytes_are_owned(runs, blocks)
  (overlapping, gaps) = (total(runs, :overlap), total(runs, :gap))
  Usage {
    used: total(runs, :used) + overlapping,
    overlapping,
    padding: total(runs, :padding),
    free: total(runs, :free) + gaps,
    gaps,
    overflow: top - region.end(),
    region,
    blocks,
    runs,
  }
}

fn total(runs: [Run], fill: Fill) -> Int {
  claim result == length_of(runs, fill)

  runs.sum(run => if run.fill == fill { run.size() } else { 0 })
}

spec fn length_of(runs: [Run], fill: Fill) -> Int {
  runs.sum(run => if run.fill == fill { run.end - run.start } else { 0 })
}

pub spec fn owned_length(runs: [Run]) -> Int {
  runs.sum(run => if run.owner?.piece is none { 0 } else { run.end - run.start })
}

proof fn used_bytes_are_owned(runs: [Run], blocks: [Block]) {
  require every run in runs { is_fairly_charged(run, blocks) }
  claim owned_length(runs) == length_of(runs, :used) + length_of(runs, :overlap)

  if not runs.is_empty() { used_bytes_are_owned(runs[..runs.size - 1], blocks) }
}

// Adding up the runs of one fill comes to the same as counting its addresses one by one.
proof fn total_counts_addresses(runs: [Run], blocks: [Block], start: Int, end: Int, fill: Fill) {
  require are_end_to_end(runs, start, end) and every run in runs { is_true_to(run, blocks) }
  claim start <= end and length_of(runs, fill) == count_addresses(blocks, start, end, fill)

  last = runs.last() else return
  total_counts_addresses(runs[..runs.size - 1], blocks, start, last.start, fill)
  run_adds_its_length(last, blocks, start, last.end, fill)
}

proof fn run_adds_its_length(run: Run, blocks: [Block], start: Int, end: Int, fill: Fill) {
  require start <= run.start <= end <= run.end and is_true_to(run, blocks)

  decreases end - run.start

  spec added = if run.fill == fill { end - run.start } else { 0 }
  claim count_addresses(blocks, start, end, fill)
    == count_addresses(blocks, start, run.start, fill) + added

  if end == run.start { return }
  run_adds_its_length(run, blocks, start, end - 1, fill)
}

proof fn totals_add_up(runs: [Run], start: Int, end: Int) {
  require are_end_to_end(runs, start, end)
  claim length_of(runs, :used)
      + length_of(runs, :overlap)
      + length_of(runs, :padding)
      + length_of(runs, :gap)
      + length_of(runs, :free)
    == end - start

  last = runs.last() else return
  totals_add_up(runs[..runs.size - 1], start, last.start)
}
