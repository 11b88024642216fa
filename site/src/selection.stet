// What the person has chosen to have explained.
import ./findings { Subject }
import ./rules/runs { Run }
import ./session

pub var choice: Subject? = none

pub live piece: Text? = if @choice is some(:piece(name)) { name } else { none }

// The references that lead from the application or the link command to the chosen piece.
pub live chain = if @piece is some(name) { session.build.firmware.chain_to(name) } else { none }

// What would be saved without the call that the chain begins with. A chain that has discarded code
// in it keeps nothing, and a request isn't a call, so neither has a saving to promise.
pub live saving = if @piece is some(name)
    and session.build.firmware.kept.pulls.has(name)
    and @chain?.first() is some(first)
    and first.is_library_call(session.build.firmware.own) {
  session.savings.first_where(it => it.piece == first.to)
} else {
  none
}

// The pieces that stay bright on the strips: the chain, and all that would go with its first call.
pub live lit = Set.of((@chain else []).map(link => link.from) + (@saving?.outcome.leaving else []))

pub fn choose_piece(name: Str) { choose(:piece(name)) }

pub fn choose_run(region: Str, run: Run) {
  if run.fill is :used and run.owner?.piece is some(name) {
    choose_piece(name)
  } else {
    choose(:bytes(region, run))
  }
}

pub fn choose(take chosen: Subject) {
  @choice = chosen
  Window.scroll("inspector", 0, 0)
}

pub fn clear() { @choice = none }
