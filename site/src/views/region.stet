// One region, with the sum that accounts for all of its bytes.
import ../rules/usage { Usage }
import ../wording { bytes, hex }

pub view RegionCard(usage: Usage) {
  live region = usage.region

  <section class="panel region" aria-label={@region.name}>
    <header>
      <h2>{@region.name}</h2>
      <span class="muted">"{@region.memory.label} at " <code>{hex(@region.origin)}</code></span>
      if usage.overflow > 0 {
        <span class="badge danger">"{bytes(usage.overflow)} over"</span>
      } else {
        <span class="badge success">"Fits"</span>
      }
      if usage.overlapping > 0 {
        <span class="badge warning">"Overlap of {bytes(usage.overlapping)}"</span>
      }
    </header>
    <Sum usage={usage}/>
  </section>
}

view Sum(usage: Usage) {
  <p class="sum">
    <b>{usage.used.with_commas()}</b> " used + "
    <b>{usage.padding.with_commas()}</b> " padding + "
    <b>{usage.free.with_commas()}</b>
    if usage.overflow > 0 {
      " in gaps"
    } else if usage.gaps > 0 {
      " free ({usage.gaps.with_commas()} in gaps)"
    } else {
      " free"
    }
    " = " <b>{bytes(usage.region.size)}</b>
    if usage.overflow > 0 {
      " + " <b class="danger">"{usage.overflow.with_commas()} over"</b>
    }
  </p>
}
