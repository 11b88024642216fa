// Finds where the map could be read another way than it was.
import ../../rules/map { Guess, Place, Region }
import ./listing { Output }
import ./regions { follows_on, max_alignment_gap }

// A section at one of its addresses, which is where it's used or where it may be stored. `is_sure`
// says that it does take room there, in whichever region that is.
pub type Placement { output: Output, address: Int, counted_in: Text?, is_sure: Bool }

pub fn Placement.new(
  take output: Output,
  address: Int,
  counted: Place?,
  is_sure: Bool,
) -> Placement {
  Placement { output, address, counted_in: counted?.region, is_sure }
}

// `ends` has each address at which the region's latest section might have ended.
type Track { region: Region, ends: List<Int> }

// `placements` have to be in the map's order.
pub fn find_guesses(placements: [Placement], regions: [Region]) -> List<Guess> {
  var tracks = regions.map(region => Track { region, ends: [region.origin] })
  var guesses = List<Guess>()
  for placement in placements {
    output = placement.output
    end = placement.address + output.size
    var possible = Set.of(regions_for(placement.address, tracks))
    if placement.counted_in is some(name) { possible.add(name) }
    for edit track in tracks {
      name = copy track.region.name
      if not possible.has(name) { continue }
      if placement.is_sure and possible.size == 1 {
        track.ends = [end]
        continue
      }

      track.ends.push(end)
      is_counted = placement.counted_in == name
      guesses.push(Guess { section: output.name, region: name, end, is_counted, line: output.line })
    }
  }

  guesses
}

// The regions that might have a section at `address`, by the surest sign that any of them shows.
fn regions_for(address: Int, tracks: [Track]) -> List<Text> {
  var found = tracks.filter(it => it.ends.any(end => follows_on(address, end)))
  if found.is_empty() {
    found = tracks.filter(it => it.region.origin <= address < it.region.end())
  }

  if found.is_empty() {
    found = tracks.filter(it => it.ends.any(end => 0 <= address - end <= max_alignment_gap))
  }

  found.map(it => it.region.name)
}
