// The boxes that tick calls, and what the ticked calls would free together.
import ../ticks
import ./outcome { Overflows, WhatGoes }

pub view Tick(piece: Str, symbols: Str) {
  live id: HtmlName = "tick-{piece}"

  // The total grows, and may cover the box or push it out of sight.
  fn set(is_ticked: Bool) {
    ticks.set(piece, is_ticked)
    Window.scroll_into_view(@id)
  }

  <label class="tick">
    <input
      id={@id}
      type="checkbox"
      aria-label="Add {symbols} to the total"
      checked={ticks.called.has(piece)}
      on.change={set(checked)}
    />
  </label>
}

pub view Total() {
  total = ticks.total else return
  count = ticks.called.size

  <div class="total">
    <p>
      if count == 1 { "Without this call" } else { "Without these {count.with_commas()} calls" }
      <WhatGoes outcome={total}/>
    </p>
    <Overflows outcome={total}/>
    <button class="small" on.click={ticks.clear()}>"Untick all"</button>
  </div>
}
