// Which part of a region its strip shows.
import ../rules/usage { Usage }

// The fewest bytes that a strip can be zoomed in to.
const closest = 16.0

// The most addresses that are written under a strip.
const max_ticks = 8.0

// The strip shows `width` bytes from the address `left`, and stays between `low` and `high`. These
// are floats so that a slow drag still moves when a byte is many pixels wide.
pub type Viewport { low: F64, high: F64, left: F64, width: F64 }

pub fn Viewport.whole(usage: Usage) -> Viewport {
  (low, high) = (F64(usage.region.origin), F64(usage.top()))
  Viewport { low, high, left: low, width: high - low }
}

// Zooms in by `scale`, and keeps in place what's `share` of the way across. A scale of 0 zooms all
// the way out.
pub fn Viewport.zoomed(self, scale: F64, share: F64) -> Viewport {
  @placing(@left + @width * share, share, if scale > 0.0 { @width / scale } else { @high - @low })
}

// Moves the contents to the right by `share` of the strip.
pub fn Viewport.dragged(self, share: F64) -> Viewport { @placing(@left, share, @width) }

// Shows these addresses in the middle, with some of their surroundings.
pub fn Viewport.framing(self, start: Int, end: Int) -> Viewport {
  @placing(F64(start + end) / 2.0, 0.5, F64(end - start) * 1.6)
}

// Puts `address` at `share` of the way across, as nearly as the limits allow.
fn Viewport.placing(self, address: F64, share: F64, wanted_width: F64) -> Viewport {
  width = min(max(wanted_width, closest), @high - @low)
  Viewport { ..self, width, left: max(@low, min(address - width * share, @high - width)) }
}

pub fn Viewport.can_zoom_in(self) -> Bool { @width > closest }

pub fn Viewport.can_zoom_out(self) -> Bool { @width < @high - @low }

// The first address in view, and the one after the last.
pub fn Viewport.start(self) -> Int { rounded_down(@left) }

pub fn Viewport.end(self) -> Int { rounded_down(min((@left + @width).ceil(), @high)) }

pub fn Viewport.address_at(self, share: F64) -> Int { rounded_down(@left + @width * share) }

// Where something is drawn, in percent of the strip.
pub data Extent { left: F64, width: F64 }

// The part of these addresses that's in view, if any is.
pub fn Viewport.extent(self, start: Int, end: Int) -> Extent? {
  (left, right) = (max(@percent(start), 0.0), min(@percent(end), 100.0))
  if left < right { Extent { left, width: right - left } } else { none }
}

pub fn Viewport.percent(self, address: Int) -> F64 { (F64(address) - @left) * 100.0 / @width }

// The round addresses to write under the strip.
pub fn Viewport.ticks(self) -> List<Int> {
  var step = 1
  while F64(step) * max_ticks < @width { step *= 2 }

  var ticks = List<Int>()
  for count in rounded_down(@left.ceil()).ceil_div(step)..@end().ceil_div(step) {
    ticks.push(count * step)
  }

  ticks
}

fn rounded_down(address: F64) -> Int { address.floor().to_int() else panic("an address is finite") }
