// ARM's CMSIS scripts make the heap and the stack (COPY) sections, which move no address on. So
// ld lists both at one address, though each needs room of its own.
import ../../rules/map { Place, Region }
import ./listing { Output }
import ./placing { Placed }
import ./regions { is_working_memory }

// The heaps and stacks at one address are a group. It's placed as one section, so that none of them
// is taken to begin the next region.
pub type Grouping = alone | leader(group_size: Int) | follower

fn is_heap(output: Output) -> Bool { output.is_named(["heap"]) }

fn is_stack(output: Output) -> Bool { output.is_named(["stack"]) }

fn is_heap_or_stack(output: Output) -> Bool { is_heap(output) or is_stack(output) }

// `groups` has the heaps and then the stacks at each address where both begin, until it's reached.
pub type Stacks { groups: Map<Int, List<Output>>, placed_lines: Set<Int> = Set() }

pub fn Stacks.new(located: [Output], listed: [Output]) -> Stacks {
  // A heap of no size isn't in memory, but still shows what the stack beside it is.
  candidates =
    located.filter(is_heap_or_stack) + listed.filter(it => it.size == 0 and is_heap_or_stack(it))
  var groups = Map<Int, List<Output>>()
  for output in candidates.sorted_by(is_stack) {
    groups.get_or_insert(output.address, []).push(output)
  }

  groups.retain((_, group) => group.size > 1 and group.any(is_heap) and group.any(is_stack))
  Stacks { groups }
}

pub fn Stacks.has_placed(self, output: Output) -> Bool { @placed_lines.has(output.line) }

// If `output` is the first of a group to be listed, and its `home` is in working memory, places the
// whole group there.
pub fn Stacks.place_group(
  edit self,
  output: Output,
  home: Place?,
  regions: [Region],
) -> List<Placed>? {
  if not is_heap_or_stack(output) { return none }
  group = try @groups.swap_remove(output.address)
  start = try home
  if not is_working_memory(start.region, regions) { return none }
  for member in group { @placed_lines.add(member.line) }
  end_to_end(group.filter(it => it.size > 0), start)
}

// Each is counted straight after the last, and in no other memory. Their symbols keep the map's
// addresses.
fn end_to_end(group: [Output], start: Place) -> List<Placed> {
  var placed = List<Placed>(), address = start.address
  for i, output in group {
    placed.push(Placed {
      output: output.without_merged_bytes(),
      home: Place { ..start, address },
      grouping: if i == 0 { :leader(group.sum(it => it.size)) } else { :follower },
    })

    address += output.size
  }

  placed
}
