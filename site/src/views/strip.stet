// A region drawn as a strip: its sections, then its bytes, then pins for what's easy to miss, and
// then its addresses.
import extra/gestures { Motion }
import ../drawing/marks { Look, bands, look_of, marks, pins, run_at }
import ../drawing/viewport { Viewport }
import ../rules/pieces { short_name }
import ../rules/runs { Fill, Run }
import ../rules/usage { Usage }
import ../selection
import ../session
import ../wording { bytes, hex }
import ../zoom

pub view Strip(usage: Usage) {
  live viewport = zoom.viewport_of(usage)

  <div class="strip">
    <Bands usage={usage} viewport={@viewport}/>
    <Bar usage={usage} viewport={@viewport}/>
    <Pins usage={usage} viewport={@viewport}/>
    <div class="ruler" aria-hidden="true">
      for tick in @viewport.ticks() {
        <span style.left="{@viewport.percent(tick)}%"><span>{hex(tick)}</span></span>
      }
    </div>
  </div>
}

view Bands(usage: Usage, viewport: Viewport) {
  live sections = bands(usage.region.name, session.build.firmware.map.sections)

  <div class="bands">
    for i, band in @sections key i {
      extent = viewport.extent(band.start, band.end) else continue
      <button
        class="plain band"
        title={band.label}
        aria-label="Zoom to {band.label}"
        style.left="{extent.left}%"
        style.width="{extent.width}%"
        on.click={zoom.frame(usage, band.start, band.end)}
      >
        <span>{band.label}</span>
      </button>
    }
  </div>
}

view Bar(usage: Usage, viewport: Viewport) {
  var pointers = gestures.Pointers.new()

  // How far across the bar the mouse is, from 0 to 1.
  var hovered: F64? = none

  fn follow(motion: Motion, width: F64) {
    zoom.drag_by(usage, motion.dx / width)
    zoom.zoom_by(usage, motion.scale, about: motion.x / width)
  }

  // A wheel or a key that goes up or down is left to scroll the page.
  fn is_along_strip(motion: Motion) -> Bool {
    motion.scale != 1.0 or motion.dx.abs() > motion.dy.abs()
  }

  fn run_under(share: F64) -> Run? { run_at(usage.runs, viewport.address_at(share)) }

  <div
    class="bar"
    role="group"
    tabindex="0"
    aria-label="{usage.region.name} strip"
    on.pointerdown={if event.button == 0 { @pointers.press(event) }}
    on.pointermove={
      @hovered = if event.touch { none } else { (event.x / event.width).clamp(0.0, 1.0) }
      if @pointers.move(event) is some(motion) { follow(motion, event.width) }
    }
    on.pointerup={
      if @pointers.lift(event) and run_under(event.x / event.width) is some(run) {
        selection.choose_run(usage.region.name, run)
      }
    }
    on.pointercancel={@pointers.cancel(event)}
    on.pointerleave={@hovered = none}
    on.dblclick={
      if run_under(event.x / event.width) is some(run) { zoom.frame(usage, run.start, run.end) }
    }
    on.wheel={
      motion = gestures.wheel(event)
      if not is_along_strip(motion) { return }
      event.prevent_default()
      follow(motion, event.width)
    }
    on.keydown={
      motion = gestures.key(event, 1.0, 1.0) else return
      if not is_along_strip(motion) { return }
      event.prevent_default()
      follow(motion, 1.0)
    }
  >
    <Marks usage={usage} viewport={viewport}/>
    if @hovered is some(share) and run_under(share) is some(run) {
      <div class="tip" style.left="{share * 100.0}%" style.translate="{share * -100.0}%">
        {describe(run)}
      </div>
    }
  </div>
}

view Marks(usage: Usage, viewport: Viewport) {
  live chosen =
    usage.blocks.filter(block => block.piece is not none and block.piece == selection.piece)

  <div class="marks" aria-hidden="true">
    for mark in marks(usage.runs, viewport) key mark.run.start {
      <div
        class="mark look-{look_of(mark.run, session.build.firmware.own).name}"
        class.edged={mark.extent.width > 0.4}
        class.dimmed={is_dimmed(mark.run)}
        style.left="{mark.extent.left}%"
        style.width="{mark.extent.width}%"
      >
        if mark.extent.width > 3.0 {
          <div class="label">
            <span>{title_of(mark.run)}</span>
            <small>{mark.run.size().with_commas()}</small>
          </div>
        }
      </div>
    }
    for i, block in @chosen key i {
      extent = viewport.extent(block.start, block.end) else continue
      <div class="chosen" style.left="{extent.left}%" style.width="{extent.width}%"></div>
    }
    if viewport.extent(usage.region.end(), usage.top()) is some(extent) {
      <div class="overflow look-overflow" style.width="{extent.width}%"></div>
    }
  </div>
}

view Pins(usage: Usage, viewport: Viewport) {
  <div class="pins">
    for fill in [Fill.padding, Fill.gap, Fill.overlap] {
      for pin in pins(usage.runs, viewport, fill) key pin.run.start {
        <button
          class="plain pin pin-{fill.name}"
          tabindex="-1"
          title={describe(pin.run)}
          aria-label={describe(pin.run)}
          style.left="{pin.middle()}%"
          on.click={
            selection.choose_run(usage.region.name, pin.run)
            zoom.frame(usage, pin.run.start, pin.run.end)
          }
        ></button>
      }
    }
  </div>
}

pub view Legend() {
  <div class="legend">
    for look in Look.all {
      <span>
        <i class="swatch look-{look.name}"></i>
        if look is :padding | :gap | :overlap { <i class="pin-{look.name}"></i> }
        {look.label}
      </span>
    }
    <span><i class="swatch look-overflow"></i>"Overflow"</span>
  </div>
}

fn is_dimmed(run: Run) -> Bool {
  chosen = selection.piece else return false
  piece = run.owner?.piece else return false
  run.fill is :used and piece != chosen and not selection.lit.has(piece)
}

fn title_of(run: Run) -> Text {
  if run.fill is :used and run.owner?.piece is some(piece) { return short_name(piece) }
  look_of(run, session.build.firmware.own).label
}

fn describe(run: Run) -> Text { "{title_of(run)}: {bytes(run.size())} at {hex(run.start)}" }
