// Shares a region's used bytes out among the pieces.
import ./runs { Run }
import ./usage { Usage, owned_length }

// How many of the region's bytes each piece takes.
pub fn charges(usage: Usage) -> Map<Text, Int> {
  // Every used byte is charged once, even if several pieces claim it.
  claim result.values().sum() == usage.used
  claim every piece: Text { (result.get(piece) else 0) == bytes_owned(usage.runs, piece) }

  var charged = Map<Text, Int>()
  for at, run in usage.runs {
    invariant charged.values().sum() == owned_length(usage.runs[..at])

    piece = run.owner?.piece else continue
    charged.get_or_insert(piece, 0) += run.size()
  }

  charged
}

pub spec fn bytes_owned(runs: [Run], piece: Text) -> Int {
  runs.sum(run => if run.owner?.piece == piece { run.end - run.start } else { 0 })
}
