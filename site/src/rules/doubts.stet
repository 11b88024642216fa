// Which of a reader's guesses an overflow depends on.
import ./map { Guess }
import ./usage { Usage }

// The guess that the region's overflow rests on, and the one that would add the most to it. There
// are none if the overflow is the same whichever way each guess goes.
pub fn doubts_about(usage: Usage, guesses: [Guess]) -> List<Guess> {
  here = guesses.filter(it => it.region == usage.region.name)
  relied_on = here.first_where(it => it.is_counted and usage.overflow > 0 and it.end == usage.top())
  left_out = here.filter(it => it.end > usage.top()).max_by(it => it.end)
  [relied_on, left_out].filter_map(it => it)
}
