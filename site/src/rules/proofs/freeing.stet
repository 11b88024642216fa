// The lemmas behind the claims on freed bytes.
part of freeing

// A run's owner has its first address, and only in an overlap does any other piece.
proof fn owner_decides(run: Run, blocks: [Block]) {
  require describes(run, blocks)
  claim if run.owner?.piece is some(piece) {
    (any block in blocks { block.covers(run.start) and block.piece == piece })
      and if run.fill is :used {
        every block in blocks {
          if block.covers(run.start) and block.piece is not none { block.piece == piece }
        }
      }
  } else {
    every block in blocks { not block.covers(run.start) or block.piece is none }
  }
}

// Adding up the runs that are freed comes to the same as counting their addresses one by one.
proof fn freed_runs_add_up(runs: [Run], blocks: [Block], leaving: [Text], start: Int, end: Int) {
  require are_end_to_end(runs, start, end) and every run in runs { describes(run, blocks) }
  claim start <= end
  claim count_freed(blocks, leaving, start, end)
    == runs.sum(run => if is_freed(run.start, blocks, leaving) { run.end - run.start } else { 0 })

  last = runs.last() else return
  freed_runs_add_up(runs[..runs.size - 1], blocks, leaving, start, last.start)
  run_is_freed_whole(last, blocks, leaving, start, last.end)
}

// The same blocks have every address of a run, so all of them are freed, or none is.
proof fn run_is_freed_whole(run: Run, blocks: [Block], leaving: [Text], start: Int, end: Int) {
  require start <= run.start <= end <= run.end and describes(run, blocks)

  decreases end - run.start

  spec added = if is_freed(run.start, blocks, leaving) { end - run.start } else { 0 }
  claim count_freed(blocks, leaving, start, end)
    == count_freed(blocks, leaving, start, run.start) + added

  if end == run.start { return }
  run_is_freed_whole(run, blocks, leaving, start, end - 1)
}

spec fn freed_length(runs: [Run], blocks: [Block], gone: Set<Text>) -> Int {
  runs.sum(run => if frees(run, blocks, gone) { run.end - run.start } else { 0 })
}

// Adding up each piece's runs in turn comes to the same as adding up all of theirs at once.
proof fn owners_add_up(
  pieces: [Text],
  runs: [Run],
  owned: Map<Text, List<Run>>,
  blocks: [Block],
  gone: Set<Text>,
) {
  require pieces.all_distinct(piece => piece) and are_by_owner(owned, runs)
  claim pieces.sum(piece => freed_length(owned.get(piece) else [], blocks, gone))
    == freed_from(pieces, runs, blocks, gone)

  last = pieces.last() else return
  owners_add_up(pieces[..pieces.size - 1], runs, owned, blocks, gone)
}

spec fn freed_from(pieces: [Text], runs: [Run], blocks: [Block], gone: Set<Text>) -> Int {
  runs.sum(
    run => if run.owner?.piece is some(piece) and pieces.has(piece) and frees(run, blocks, gone) {
      run.end - run.start
    } else {
      0
    }
  )
}

// The runs of the pieces that go have all the freed ones among them.
proof fn owned_runs_are_all(runs: [Run], blocks: [Block], leaving: [Text], gone: Set<Text>) {
  require every run in runs { describes(run, blocks) }
  require every piece: Text { gone.has(piece) == leaving.has(piece) }
  claim freed_from(gone.keys(), runs, blocks, gone)
    == runs.sum(run => if is_freed(run.start, blocks, leaving) { run.end - run.start } else { 0 })

  last = runs.last() else return
  owned_runs_are_all(runs[..runs.size - 1], blocks, leaving, gone)
  owner_decides(last, blocks)
}

pub proof fn same_pieces_free_the_same(usages: [Usage], first: [Text], second: [Text]) {
  require every piece: Text { first.has(piece) == second.has(piece) }
  claim every memory: Memory {
    freed_in(usages, first, memory) == freed_in(usages, second, memory)
  }
}
