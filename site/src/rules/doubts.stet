// Which of a reader's guesses an overflow depends on.
import ./map { Guess }
import ./usage { Usage }

// Whether the region would overflow, or overflow by more, if the section took room there.
spec fn could_add(guess: Guess, usage: Usage) -> Bool {
  guess.region == usage.region.name and guess.end - usage.region.end() > usage.overflow
}

// Whether the region's overflow ends with the section, which may not be there.
spec fn could_take_away(guess: Guess, usage: Usage) -> Bool {
  guess.region == usage.region.name
    and guess.is_counted
    and usage.overflow > 0
    and usage.overflow == guess.end - usage.region.end()
}

// The guess that the region's overflow rests on, and the one that would add the most to it. There
// are none if the overflow is the same whichever way each guess goes.
pub fn doubts_about(usage: Usage, guesses: [Guess]) -> List<Guess> {
  claim every guess in guesses {
    if could_add(guess, usage) {
      any told in result { told.end >= guess.end }
    }
  }

  claim every guess in guesses {
    if could_take_away(guess, usage) {
      any told in result { could_take_away(told, usage) }
    }
  }

  claim every told in result {
    guesses.has(told) and (could_add(told, usage) or could_take_away(told, usage))
  }

  here = guesses.filter(it => it.region == usage.region.name)
  relied_on = here.first_where(it => it.is_counted and usage.overflow > 0 and it.end == usage.top())
  left_out = here.filter(it => it.end > usage.top()).max_by(it => it.end)
  [relied_on, left_out].filter_map(it => it)
}
