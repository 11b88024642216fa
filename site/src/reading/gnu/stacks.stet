// ARM's CMSIS scripts make the heap and the stack (COPY) sections, which move no address on. So
// ld lists both at one address, though each needs room of its own.
import ./listing { Output }

fn is_heap(output: Output) -> Bool { output.is_named(["heap"]) }

fn is_stack(output: Output) -> Bool { output.is_named(["stack"]) }

pub fn is_heap_or_stack(output: Output) -> Bool { is_heap(output) or is_stack(output) }

// The heaps and then the stacks at each address where both begin.
pub fn heaps_with_stacks(outputs: [Output]) -> Map<Int, List<Output>> {
  var groups = Map<Int, List<Output>>()
  for output in outputs.filter(is_heap_or_stack).sorted_by(is_stack) {
    groups.get_or_insert(output.address, []).push(output)
  }

  groups.retain((_, group) => group.size > 1 and group.any(is_heap) and group.any(is_stack))
  groups
}
