// Whether each region fits, or only seems to, and what the headline says of them all.
import ./firmware { Firmware }
import ./map { Guess, Region }
import ./usage { Usage }

pub type Fit = fits | seems_to_fit | seems_to_overflow | overflows

pub fn fit_of(usage: Usage, firmware: Firmware) -> Fit {
  claim (result is :overflows | :seems_to_overflow) == (usage.overflow > 0)

  is_in_doubt = not doubts_about(usage, firmware.map.guesses).is_empty()
  if usage.overflow > 0 {
    return if is_in_doubt { :seems_to_overflow } else { :overflows }
  }

  if is_in_doubt or has_unseen_failure(firmware) { :seems_to_fit } else { :fits }
}

// The link failed though no region is seen to overflow, so none is sure to fit.
fn has_unseen_failure(firmware: Firmware) -> Bool {
  not firmware.map.failed_assertions.is_empty() and firmware.usages.all(it => it.overflow == 0)
}

pub type Headline = all_fit | all_seem_to_fit | some_overflow

// It follows from the regions' fits, and so agrees with their badges, except in one case. A section
// that couldn't be counted is no one region's, so only the headline says "seems" for that.
pub fn headline_of(firmware: Firmware) -> Headline {
  claim (result is :some_overflow) == any usage in firmware.usages { usage.overflow > 0 }
  claim (result is :all_fit)
    == (firmware.map.remarks.is_empty()
      and every usage in firmware.usages { fit_of(usage, firmware) is :fits })

  if firmware.usages.any(usage => usage.overflow > 0) { return :some_overflow }
  is_sure = firmware.usages.all(usage => fit_of(usage, firmware) is :fits)
  if is_sure and firmware.map.remarks.is_empty() { :all_fit } else { :all_seem_to_fit }
}

// A doubt is a guess that could change its region's overflow.
pub data Doubt { guess: Guess, region: Region }

pub fn doubts_of(firmware: Firmware) -> List<Doubt> {
  firmware.usages.flat_map(usage => doubts_about(usage, firmware.map.guesses)
    .map(guess => Doubt { guess, region: usage.region }))
}

// Whether the region would overflow, or overflow by more, if the section took room there.
spec fn could_add(guess: Guess, usage: Usage) -> Bool {
  guess.region == usage.region.name and guess.end - usage.region.end() > usage.overflow
}

// Whether the region's overflow ends with the section, which may not be there.
spec fn could_take_away(guess: Guess, usage: Usage) -> Bool {
  guess.region == usage.region.name
    and guess.is_counted
    and usage.overflow > 0
    and usage.overflow == guess.end - usage.region.end()
}

// The guess that the region's overflow rests on, and the one that would add the most to it. There
// are none if the overflow is the same whichever way each guess goes.
fn doubts_about(usage: Usage, guesses: [Guess]) -> List<Guess> {
  claim every guess in guesses {
    if could_add(guess, usage) {
      any told in result { told.end >= guess.end }
    }
  }

  claim every guess in guesses {
    if could_take_away(guess, usage) {
      any told in result { could_take_away(told, usage) }
    }
  }

  claim every told in result {
    guesses.has(told) and (could_add(told, usage) or could_take_away(told, usage))
  }

  here = guesses.filter(it => it.region == usage.region.name)
  relied_on = here.first_where(it => it.is_counted and usage.overflow > 0 and it.end == usage.top())
  left_out = here.filter(it => it.end > usage.top()).max_by(it => it.end)
  [relied_on, left_out].filter_map(it => it)
}
