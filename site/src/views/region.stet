// Each region has a strip, and the sum that accounts for all of its bytes.
import icons { Icon }
import ../rules/fit { fit_of }
import ../rules/usage { Usage }
import ../session
import ../wording { address_range, bytes }
import ../zoom
import ./strip { Legend, Strip }

pub view Regions() {
  <Legend/>
  for usage in session.build.firmware.usages key usage.region.name { <RegionCard usage={usage}/> }
  <p class="muted">
    "To zoom, double-click a piece, click a section, pinch, or scroll with Ctrl held. Drag to pan."
  </p>
}

view RegionCard(usage: Usage) {
  live region = usage.region

  <section id="region-{@region.line}" class="panel region" aria-label={@region.name}>
    <header>
      <h2>{@region.name}</h2>
      <span class="muted">{@region.memory.label}</span>
      match fit_of(usage, session.build.firmware) {
        :overflows | :seems_to_overflow => <span class="badge danger">
          "{bytes(usage.overflow)} over"
        </span>
        :seems_to_fit => <span class="badge warning">"Seems to fit"</span>
        :fits => <span class="badge success">"Fits"</span>
      }
      if usage.overlapping > 0 {
        <span class="badge warning">"Overlap of {bytes(usage.overlapping)}"</span>
      }
      <ZoomButtons usage={usage}/>
    </header>
    <Strip usage={usage}/>
    <Sum usage={usage}/>
  </section>
}

view ZoomButtons(usage: Usage) {
  live viewport = zoom.viewport_of(usage)
  live name = usage.region.name

  <div class="zoom">
    <code class="in-view muted">{address_range(@viewport.start(), @viewport.end())}</code>
    <button
      class="ghost icon small"
      aria-label="Zoom in on {@name}"
      disabled={not @viewport.can_zoom_in()}
      on.click={zoom.zoom_by(usage, 2.0)}
    >
      <Icon name={icons.zoom_in}/>
    </button>
    <button
      class="ghost icon small"
      aria-label="Zoom out of {@name}"
      disabled={not @viewport.can_zoom_out()}
      on.click={zoom.zoom_by(usage, 0.5)}
    >
      <Icon name={icons.zoom_out}/>
    </button>
    <button
      class="ghost icon small"
      aria-label="Show all of {@name}"
      disabled={not @viewport.can_zoom_out()}
      on.click={zoom.zoom_by(usage, 0.0)}
    >
      <Icon name={icons.maximize}/>
    </button>
  </div>
}

view Sum(usage: Usage) {
  <p class="sum">
    <b>{usage.used.with_commas()}</b> " used + "
    <b>{usage.padding.with_commas()}</b> " padding + "
    <b>{usage.free.with_commas()}</b>
    if usage.overflow > 0 {
      " in gaps"
    } else if usage.gaps > 0 {
      " free ({usage.gaps.with_commas()} in gaps)"
    } else {
      " free"
    }
    " = " <b>{bytes(usage.region.size)}</b>
    if usage.overflow > 0 {
      " + " <b class="danger">"{usage.overflow.with_commas()} over"</b>
    }
  </p>
}
