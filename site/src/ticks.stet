// Which of the ranked calls are ticked, and what they'd free together.
import ./rules/savings { total_of }
import ./session

// A tick belongs to the piece that's called.
pub var called = Set<Text>()

pub live total = if @called.is_empty() {
  none
} else {
  total_of(@called.keys(), session.build.firmware)
}

pub fn set(piece: Str, is_ticked: Bool) {
  if is_ticked { @called.add(piece) } else { @called.swap_remove(piece) }
}

// A call that leaves the ranking isn't ticked if it comes back.
pub fn drop_unranked() {
  if @called.is_empty() { return }
  @called.retain_all(Set.of(session.savings.map(saving => saving.piece)))
}

pub fn clear() { @called.clear() }
