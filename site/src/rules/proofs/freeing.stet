// The lemmas behind the claims on freed bytes.
part of freeing

// A run's owner has its first address, and only in an overlap does any other piece.
proof fn owner_decides(run: Run, blocks: [Block]) {
  require describes(run, blocks)
  claim if run.owner?.piece is some(piece) {
    (any block in blocks { block.covers(run.start) and block.piece == piece })
      and if run.fill is :used {
        every block in blocks {
          if block.covers(run.start) and block.piece is not none { block.piece == piece }
        }
      }
  } else {
    every block in blocks { not block.covers(run.start) or block.piece is none }
  }
}

// Adding up the runs that are freed comes to the same as counting their addresses one by one.
proof fn freed_runs_add_up(runs: [Run], blocks: [Block], leaving: [Text], start: Int, end: Int) {
  require are_end_to_end(runs, start, end) and every run in runs { describes(run, blocks) }
  claim start <= end
  claim count_freed(blocks, leaving, start, end)
    == runs.sum(run => if is_freed(run.start, blocks, leaving) { run.end - run.start } else { 0 })

  last = runs.last() else return
  freed_runs_add_up(runs[..runs.size - 1], blocks, leaving, start, last.start)
  run_is_freed_whole(last, blocks, leaving, start, last.end)
}

// The same blocks have every address of a run, so all of them are freed, or none is.
proof fn run_is_freed_whole(run: Run, blocks: [Block], leaving: [Text], start: Int, end: Int) {
  require start <= run.start <= end <= run.end and describes(run, blocks)

  decreases end - run.start

  spec added = if is_freed(run.start, blocks, leaving) { end - run.start } else { 0 }
  claim count_freed(blocks, leaving, start, end)
    == count_freed(blocks, leaving, start, run.start) + added

  if end == run.start { return }
  run_is_freed_whole(run, blocks, leaving, start, end - 1)
}
