// Finds where the map could be read another way than it was.
import ../../rules/map { Guess, Place, Region }
import ./listing { Output }
import ./memory { Unclear }
import ./placing { Placed }
import ./regions { follows_on, max_alignment_gap }

// A section at one of its addresses, which is where it's used or where it may be stored. `is_sure`
// says that it does take room there, in whichever region that is.
data Placement {
  section: Text,
  line: Int,
  address: Int,
  size: Int,
  counted_in: Text?,
  is_sure: Bool,
}

fn Placement.new(output: Output, address: Int, counted: Place?, is_sure: Bool) -> Placement {
  Placement {
    section: output.name,
    line: output.line,
    address,
    size: output.size,
    counted_in: counted?.region,
    is_sure,
  }
}

// They're in the map's order, after the sections that weren't counted at address 0.
fn placements_of(placed: [Placed], unclear: Unclear?) -> List<Placement> {
  var placements = (unclear?.left_out else []).map(it => Placement(it, 0, none, is_sure: false))
  for section in placed {
    output = section.output
    is_sure = output.line != unclear?.counted_line
    at_home = Placement(output, output.address, section.home, is_sure: is_sure)
    match section.grouping {
      :alone => placements.push(at_home)
      :leader(size) => placements.push(Placement { ..at_home, size, is_sure: true })
      :follower => continue
    }

    load = section.load else continue
    placements.push(Placement(output, load.address, load.place, is_sure: load.contents is :surely))
  }

  placements
}

// `ends` has each address at which the region's latest section might have ended, or its origin if
// it might have none yet. There are none once it's known to be made for one section.
type Track { region: Region, ends: List<Int> }

pub fn find_guesses(placed: [Placed], unclear: Unclear?, regions: [Region]) -> List<Guess> {
  var tracks = regions.map(region => Track { region, ends: [region.origin] })
  var guesses = List<Guess>()
  for placement in placements_of(placed, unclear) {
    Placement { section, line, .. } = placement
    end = placement.address + placement.size
    var possible = Set.of(regions_for(placement.address, tracks))
    if placement.counted_in is some(name) { possible.add(name) }
    for edit track in tracks {
      name = copy track.region.name
      if not possible.has(name) { continue }
      ends: List<Int> = if is_closed_after(placement, track, regions) { [] } else { [end] }
      if placement.is_sure and possible.size == 1 {
        track.ends = ends
        continue
      }

      track.ends += ends
      is_counted = placement.counted_in == name
      guesses.push(Guess { section, region: name, end, is_counted, line })
    }
  }

  guesses
}

// A region that its first section fills exactly is taken to be made for it, as for a vector table.
// If another region begins where it ends, no later section is guessed to continue it.
fn is_closed_after(placement: Placement, track: Track, regions: [Region]) -> Bool {
  region = track.region
  is_filled = placement.address == region.origin and placement.size == region.size
  track.ends.is_empty()
    or (is_filled
      and track.ends.has(region.origin)
      and regions.any(it => it.origin == region.end()))
}

// The regions that might have a section at `address`, by the surest sign that any of them shows.
fn regions_for(address: Int, tracks: [Track]) -> List<Text> {
  var found = tracks.filter(it => it.ends.any(end => follows_on(address, end)))
  if found.is_empty() {
    found = tracks.filter(it => it.region.origin <= address < it.region.end())
  }

  if found.is_empty() {
    found = tracks.filter(it => it.ends.any(end => 0 <= address - end <= max_alignment_gap))
  }

  found.map(it => it.region.name)
}
