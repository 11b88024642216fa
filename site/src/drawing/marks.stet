// What's drawn on a region's strip.
import ../rules/map { Section }
import ../rules/pieces { is_library }
import ../rules/runs { Fill, Run }
import ./viewport { Extent, Viewport }

// In percent of the strip: about a pixel, and about the width of a pin.
const thinnest_mark = 0.1
const pin_spacing = 1.0

pub table Look | label: Str {
  application  | "Application"
  library      | "Library"
  padding      | "Padding"
  gap          | "Gap"
  overlap      | "Overlap"
  free         | "Free"
}

pub fn look_of(run: Run, own: Set<Text>) -> Look {
  match run.fill {
    :used => if is_library(run.owner?.piece else "", own) { :library } else { :application }
    :overlap => :overlap
    :padding => :padding
    :gap => :gap
    :free => :free
  }
}

pub data Mark { run: Run, extent: Extent }

pub fn run_at(runs: [Run], address: Int) -> Run? {
  run = try runs.get(runs.partition_point(it => it.end <= address))
  if run.start <= address { run } else { none }
}

fn in_view(runs: [Run], viewport: Viewport) -> [Run] {
  rest = runs[runs.partition_point(run => run.end <= viewport.start())..]
  rest[..rest.partition_point(run => run.start < viewport.end())]
}

// A mark for each run in view. Neighbors that are too thin to see share the mark of the largest, so
// that a map of any size draws quickly.
pub fn marks(runs: [Run], viewport: Viewport) -> List<Mark> {
  var drawn = List<Mark>()
  for run in in_view(runs, viewport) {
    extent = viewport.extent(run.start, run.end) else continue
    if extent.width < thinnest_mark
        and drawn.last() is some(last)
        and extent.left - last.extent.left < thinnest_mark {
      drawn[drawn.size - 1] = Mark {
        run: if run.size() > last.run.size() { run } else { last.run },
        extent: Extent { ..last.extent, width: extent.left + extent.width - last.extent.left },
      }
    } else {
      drawn.push(Mark { run, extent })
    }
  }

  drawn
}

pub fn Mark.middle(self) -> F64 { @extent.left + @extent.width / 2.0 }

// Pins point out the runs of one fill, however thin they are. One that would hide behind the last
// is left out.
pub fn pins(runs: [Run], viewport: Viewport, fill: Fill) -> List<Mark> {
  var drawn = List<Mark>()
  for run in in_view(runs, viewport) {
    if run.fill != fill { continue }
    pin = Mark { run, extent: viewport.extent(run.start, run.end) else continue }
    if drawn.last() is some(last) and pin.middle() - last.middle() < pin_spacing { continue }
    drawn.push(pin)
  }

  drawn
}

// The addresses that a section spans in one region.
pub data Band { label: Text, start: Int, end: Int }

pub fn bands(region: Str, sections: [Section]) -> List<Band> {
  var found = List<Band>()
  for section in sections {
    size = section.parts.map(part => part.offset + part.size).max() else continue
    if section.home.region == region {
      start = section.home.address
      found.push(Band { label: section.name, start, end: start + size })
    }

    if section.load is some(load) and load.region == region {
      found.push(Band {
        label: "{section.name} (initial values)",
        start: load.address,
        end: load.address + size,
      })
    }
  }

  found
}
