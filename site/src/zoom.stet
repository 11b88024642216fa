// How far each region's strip is zoomed.
import ./drawing/viewport { Viewport }
import ./navigation
import ./rules/usage { Usage }

var viewports = Map<Text, Viewport>()

pub fn viewport_of(usage: Usage) -> Viewport {
  @viewports.get(usage.region.name) else Viewport.whole(usage)
}

pub fn zoom_by(usage: Usage, scale: F64, about: F64 = 0.5) {
  @viewports[usage.region.name] = viewport_of(usage).zoomed(scale, about)
}

pub fn drag_by(usage: Usage, share: F64) {
  @viewports[usage.region.name] = viewport_of(usage).dragged(share)
}

pub fn frame(usage: Usage, start: Int, end: Int) {
  @viewports[usage.region.name] = viewport_of(usage).framing(start, end)
}

// Frames these addresses, and scrolls the page to their strip.
pub fn reveal_bytes(usage: Usage, start: Int, end: Int) {
  frame(usage, start, end)
  navigation.show(:memory)
  Window.scroll_to("region-{usage.region.line}")
}

pub fn reset() { @viewports = Map() }
