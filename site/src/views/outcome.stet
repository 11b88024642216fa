// Puts a saving or a total into words.
import ../rules/freeing { relief }
import ../rules/map { Memory }
import ../rules/pieces { names_for }
import ../rules/savings { Outcome, Saving }
import ../rules/spare_copies { SpareCopy }
import ../rules/still_read { Cause }
import ../rules/usage { Usage }
import ../session
import ../wording { bytes, hex, listed_briefly }
import ./links { Need, PieceLink }

// Ends a sentence that has named the calls.
pub view WhatGoes(outcome: Outcome) {
  going = outcome.leaving.size.with_noun("piece", "pieces")

  if outcome.leaving.is_empty() {
    ", nothing would be freed."
  } else if outcome.certainty() is :unknown {
    ", {going} would go, but " <b>"the map can't tell what would be freed"</b> "."
  } else {
    ", {going} would go, and free "
    <b>"{bytes_freed(outcome, :flash)} of flash"</b>
    " and {bytes(outcome.freed.ram)} of working memory."
  }
}

pub view Overflows(outcome: Outcome) {
  if outcome.leaving.is_empty() or outcome.certainty() is :unknown { return }
  for usage in session.build.firmware.usages key usage.region.name {
    if usage.overflow > 0 { <Relief outcome={outcome} usage={usage}/> }
  }
}

pub view Warnings(outcome: Outcome) {
  if not outcome.optimized.is_empty() {
    <p class="warning">
      "Link-time optimization moved the bytes of {listed_briefly(names_for(outcome.optimized))} "
      "into the optimizer's files."
    </p>
  }
  if outcome.still_read is some(cause) { <StillRead cause={cause}/> }
  if not outcome.returning.is_empty() {
    <p class="warning">
      "The linker would bring back {copies_named(outcome.returning)}, which it now discards, "
      "so less may be freed."
    </p>
  }
}

view StillRead(cause: Cause) {
  <p class="warning still-read">
    match cause {
      :whole_archive(piece) => {
        "Since " <code>"--whole-archive"</code> " included it, the linker would still read "
        <PieceLink piece={piece}/>
      }
      :reference(link) => {
        "Since " <PieceLink piece={link.from}/> " " <Need link={link}/>
        ", the linker would still read " <PieceLink piece={link.to}/>
      }
    }
    ", which goes only with " <code>"--gc-sections"</code>
    ", and only if the script keeps none of it."
  </p>
}

pub view Caveat() {
  if session.build.firmware.map.has_only_first_references {
    <p class="warning caveat">
      "This map records only the first reference to each piece, so less may be freed. "
      "Link with --cref to record them all."
    </p>
  }
}

view Relief(outcome: Outcome, usage: Usage) {
  name = usage.region.name
  overflow = "{name}'s overflow of {bytes(usage.overflow)}"
  is_promised = outcome.certainty() is :promised

  match relief(usage, outcome.leaving) {
    :covers if is_promised => <p class="success">"That covers {overflow}."</p>
    :covers => <p class="warning">"That may cover {overflow}."</p>
    :covers_if_moved(address) => <p class="warning">
      if is_promised { "That covers {overflow} " } else { "That may cover {overflow}, but " }
      "only if what's at {hex(address)} can move down."
    </p>
    :falls_short(count) => <p class="danger">"That's {bytes(count)} short of {name}'s overflow."</p>
  }
}

pub fn bytes_freed(outcome: Outcome, memory: Memory) -> Text {
  count = outcome.figure(memory) else return "can't tell"
  if outcome.certainty() is :promised { bytes(count) } else { "at most {bytes(count)}" }
}

pub fn symbols_used(saving: Saving) -> Text {
  listed_briefly(saving.dropped.map(link => link.symbol))
}

pub fn callers(saving: Saving) -> Text {
  listed_briefly(names_for(saving.dropped.map(link => link.from)))
}

fn copies_named(copies: [SpareCopy]) -> Text {
  pieces = names_for(copies.map(it => it.piece))
  listed_briefly(List.filled_by(copies.size, i => "{pieces[i]}'s {copies[i].symbol}"))
}
