// The application's library calls, ranked by what each costs.
import ../navigation
import ../rules/map { Memory }
import ../rules/savings { by_cost }
import ../selection
import ../session
import ../ticks
import ./outcome { Caveat, Warnings, bytes_freed, callers, symbols_used }
import ./total { Tick, Total }

pub view CostlyCalls() {
  // The calls are ranked by the kind of memory that has run out.
  live memory = session.build.firmware.usages.first_where(it => it.overflow > 0)?.region.memory
    else Memory.flash
  live ranked = by_cost(session.savings, @memory)
  live largest = max(1, @ranked.first()?.outcome.figure(@memory) else 0)

  <hgroup>
    <h2>"What library calls cost"</h2>
    <p>
      "The {@memory.label} that would be freed if the application stopped using each one. "
      "Click a call, or a piece on a strip, to see why it's here. Tick several to see their total."
    </p>
  </hgroup>
  <OwnArchives/>
  if @ranked.is_empty() {
    match session.build.firmware.why_no_calls() {
      :all_discarded => <p>"Every library call that this map records was discarded."</p>
      :all_have_spare_copies => <p>
        "The application has its own copy of each library symbol that it refers to."
      </p>
      :none_recorded => <p>"This map records no references from the application to a library."</p>
    }
  }
  <div class="ranking" tabindex="-1">
    <div class="pinned" aria-live="polite"><Total/></div>
    if ticks.total is some(total) { <Warnings outcome={total}/> }
    <Caveat/>
    <div class="calls">
      for saving in @ranked {
        <div class="ranked">
          <Tick piece={saving.piece} symbols={symbols_used(saving)}/>
          <button class="plain call" on.click={selection.choose_piece(saving.piece)}>
            <code>{symbols_used(saving)}</code>
            <b>{bytes_freed(saving.outcome, @memory)}</b>
            <span class="meter">
              if saving.outcome.figure(@memory) is some(count) {
                <i style.width="{F64(count) * 100.0 / F64(@largest)}%"></i>
              }
            </span>
            <small>
              "From {callers(saving)} · "
              if session.build.firmware.is_requested(saving.piece) {
                "the link command asks for it too"
              } else if saving.outcome.leaving.is_empty() {
                "a library needs it too"
              } else {
                {saving.outcome.leaving.size.with_noun("piece", "pieces")}
              }
            </small>
          </button>
        </div>
      }
    </div>
  </div>
}

// Marks may be left from another day, and they change which calls are ranked.
view OwnArchives() {
  live paths = session.archives.keys().filter_map(path => path)
  live marked = @paths.count(path => session.build.firmware.own.has(path))

  if @paths.is_empty() { return }
  <p class="own-archives">
    <button class="link" on.click={navigation.show_archives()}>
      if @marked == 0 {
        "Is your own code in an archive?"
      } else {
        "{@marked.with_noun("archive is", "archives are")} marked as your own code"
      }
    </button>
  </p>
}
