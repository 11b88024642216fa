// Follows GNU ld through its listing, to find where each section is used and where it's stored.
import ../../rules/map { Place, Region }
import ./listing { Output }
import ./loads { DataLoads, Load, find_load }
import ./memory { is_for_tools, located }
import ./regions { Placer, mark_as_written }
import ./stacks { Grouping, Stacks }

// `output` has none of its merged bytes. It has no `home` if it's outside every region.
pub data Placed { output: Output, home: Place?, load: Load? = none, grouping: Grouping = :alone }

pub fn Placed.stored_at(self) -> Place? { (try @load).place }

// Returns the sections in memory, in the map's order. They also show which `regions` are working
// memory, and a heap and a stack go by what the sections before them have shown.
pub fn place_sections(listed: [Output], edit regions: List<Region>) -> List<Placed> {
  outputs = located(listed)
  var placer = Placer(copy regions), stacks = Stacks(outputs, listed), data_loads = DataLoads {}
  var placed = List<Placed>()
  for at, output in outputs {
    if is_for_tools(output) or stacks.has_placed(output) { continue }
    home = placer.place(output.address, output.size)
    if stacks.place_group(output, home, regions) is some(group) {
      placed += group
      continue
    }

    load = find_load(outputs, at, edit data_loads, edit placer)
    section = Placed { output: output.without_merged_bytes(), home, load }
    if region_written_by(section) is some(name) { mark_as_written(edit regions, name) }
    placed.push(section)
  }

  placed
}

// Startup code writes to a section that's zeroed, or that's stored in another region.
fn region_written_by(section: Placed) -> Text? {
  region = try section.home?.region
  inputs = section.output.inputs
  is_loaded = section.stored_at() is some(source) and source.region != region
  is_zeroed = inputs.all(input => input.is_blank()) and inputs.any(input => input.piece is not none)
  if is_loaded or is_zeroed { region } else { none }
}
