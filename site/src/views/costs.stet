// What each of the application's library calls costs.
import ../navigation
import ../rules/freeing { relief }
import ../rules/map { Memory }
import ../rules/pieces { names_for, short_name }
import ../rules/savings { Outcome, Saving, by_cost }
import ../rules/spare_copies { SpareCopy }
import ../rules/still_read { Cause }
import ../rules/usage { Usage }
import ../selection
import ../session
import ../ticks
import ../wording { bytes, hex, listed_briefly }
import ./links { Need, PieceLink }

pub view CostlyCalls() {
  // The calls are ranked by the kind of memory that has run out.
  live memory = session.build.firmware.usages.first_where(it => it.overflow > 0)?.region.memory
    else Memory.flash
  live ranked = by_cost(session.savings, @memory)
  live largest = max(1, @ranked.first()?.outcome.figure(@memory) else 0)

  <hgroup>
    <h2>"What library calls cost"</h2>
    <p>
      "The {@memory.label} that would be freed if the application stopped using each one. "
      "Click a call, or a piece on a strip, to see why it's here. Tick several to see their total."
    </p>
  </hgroup>
  <OwnArchives/>
  if @ranked.is_empty() {
    match session.build.firmware.why_no_calls() {
      :all_discarded => <p>"Every library call that this map records was discarded."</p>
      :all_have_spare_copies => <p>
        "The application has its own copy of each library symbol that it refers to."
      </p>
      :none_recorded => <p>"This map records no references from the application to a library."</p>
    }
  }
  <div class="ranking" tabindex="-1">
    <div class="pinned" aria-live="polite"><Total/></div>
    if ticks.total is some(total) { <Warnings outcome={total}/> }
    <Caveat/>
    <div class="calls">
      for saving in @ranked {
        <div class="ranked">
          <Tick piece={saving.piece} symbols={symbols_used(saving)}/>
          <button class="plain call" on.click={selection.choose_piece(saving.piece)}>
            <code>{symbols_used(saving)}</code>
            <b>{bytes_freed(saving.outcome, @memory)}</b>
            <span class="meter">
              if saving.outcome.figure(@memory) is some(count) {
                <i style.width="{F64(count) * 100.0 / F64(@largest)}%"></i>
              }
            </span>
            <small>
              "From {users(saving)} · "
              if session.build.firmware.is_requested(saving.piece) {
                "the link command asks for it too"
              } else if saving.outcome.leaving.is_empty() {
                "a library needs it too"
              } else {
                {saving.outcome.leaving.size.with_noun("piece", "pieces")}
              }
            </small>
          </button>
        </div>
      }
    </div>
  </div>
}

view Tick(piece: Str, symbols: Str) {
  live id: HtmlName = "tick-{piece}"

  // The total grows, and may cover the box or push it out of sight.
  fn set(is_ticked: Bool) {
    ticks.set(piece, is_ticked)
    Window.scroll_into_view(@id)
  }

  <label class="tick">
    <input
      id={@id}
      type="checkbox"
      aria-label="Add {symbols} to the total"
      checked={ticks.called.has(piece)}
      on.change={set(checked)}
    />
  </label>
}

view Total() {
  total = ticks.total else return
  count = ticks.called.size

  <div class="total">
    <p>
      if count == 1 { "Without this call" } else { "Without these {count.with_commas()} calls" }
      <WhatGoes outcome={total}/>
    </p>
    <Overflows outcome={total}/>
    <button class="small" on.click={ticks.clear()}>"Untick all"</button>
  </div>
}

// Marks may be left from another day, and they change which calls are ranked.
view OwnArchives() {
  live paths = session.archives.keys().filter_map(path => path)
  live marked = @paths.count(path => session.build.firmware.own.has(path))

  if @paths.is_empty() { return }
  <p class="own-archives">
    <button class="link" on.click={navigation.show_archives()}>
      if @marked == 0 {
        "Is your own code in an archive?"
      } else {
        "{@marked.with_noun("archive is", "archives are")} marked as your own code"
      }
    </button>
  </p>
}

// What would happen to `piece`, and to the firmware, without the call that its chain begins with.
pub view WithoutTheCall(saving: Saving, piece: Str) {
  <section class="without">
    <h3>"Without the application's call"</h3>
    <p>
      "If {users(saving)} stopped using " <code>{symbols_used(saving)}</code>
      <WhatGoes outcome={saving.outcome}/>
    </p>
    if not saving.outcome.leaving.has(piece) {
      <p>"{short_name(piece)} would stay, since other code needs it too."</p>
    }
    <Overflows outcome={saving.outcome}/>
    <Warnings outcome={saving.outcome}/>
    <Caveat/>
  </section>
}

// Ends a sentence that has named the calls.
view WhatGoes(outcome: Outcome) {
  going = outcome.leaving.size.with_noun("piece", "pieces")

  if outcome.leaving.is_empty() {
    ", nothing would be freed."
  } else if outcome.certainty() is :unknown {
    ", {going} would go, but " <b>"the map can't tell what would be freed"</b> "."
  } else {
    ", {going} would go, and free "
    <b>"{bytes_freed(outcome, :flash)} of flash"</b>
    " and {bytes(outcome.freed.ram)} of working memory."
  }
}

view Overflows(outcome: Outcome) {
  if outcome.leaving.is_empty() or outcome.certainty() is :unknown { return }
  for usage in session.build.firmware.usages key usage.region.name {
    if usage.overflow > 0 { <Relief outcome={outcome} usage={usage}/> }
  }
}

view Warnings(outcome: Outcome) {
  if not outcome.optimized.is_empty() {
    <p class="warning">
      "Link-time optimization moved the bytes of {listed_briefly(names_for(outcome.optimized))} "
      "into the optimizer's files."
    </p>
  }
  if outcome.still_read is some(cause) { <StillRead cause={cause}/> }
  if not outcome.returning.is_empty() {
    <p class="warning">
      "The linker would bring back {copies_named(outcome.returning)}, which it now discards, "
      "so less may be freed."
    </p>
  }
}

view StillRead(cause: Cause) {
  <p class="warning still-read">
    match cause {
      :whole_archive(piece) => {
        "Since " <code>"--whole-archive"</code> " included it, the linker would still read "
        <PieceLink piece={piece}/>
      }
      :reference(link) => {
        "Since " <PieceLink piece={link.from}/> " " <Need link={link}/>
        ", the linker would still read " <PieceLink piece={link.to}/>
      }
    }
    ", which goes only with " <code>"--gc-sections"</code>
    ", and only if the script keeps none of it."
  </p>
}

view Caveat() {
  if session.build.firmware.map.has_only_first_references {
    <p class="warning caveat">
      "This map records only the first reference to each piece, so less may be freed. "
      "Link with --cref to record them all."
    </p>
  }
}

view Relief(outcome: Outcome, usage: Usage) {
  name = usage.region.name
  overflow = "{name}'s overflow of {bytes(usage.overflow)}"
  is_promised = outcome.certainty() is :promised

  match relief(usage, outcome.leaving) {
    :covers if is_promised => <p class="success">"That covers {overflow}."</p>
    :covers => <p class="warning">"That may cover {overflow}."</p>
    :covers_if_moved(address) => <p class="warning">
      if is_promised { "That covers {overflow} " } else { "That may cover {overflow}, but " }
      "only if what's at {hex(address)} can move down."
    </p>
    :falls_short(count) => <p class="danger">"That's {bytes(count)} short of {name}'s overflow."</p>
  }
}

fn bytes_freed(outcome: Outcome, memory: Memory) -> Text {
  count = outcome.figure(memory) else return "can't tell"
  if outcome.certainty() is :promised { bytes(count) } else { "at most {bytes(count)}" }
}

fn symbols_used(saving: Saving) -> Text { listed_briefly(saving.dropped.map(link => link.symbol)) }

fn users(saving: Saving) -> Text {
  listed_briefly(names_for(saving.dropped.map(link => link.from)))
}

fn copies_named(copies: [SpareCopy]) -> Text {
  pieces = names_for(copies.map(it => it.piece))
  listed_briefly(List.filled_by(copies.size, i => "{pieces[i]}'s {copies[i].symbol}"))
}
