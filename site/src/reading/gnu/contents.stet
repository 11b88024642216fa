// Which of the sections that GNU ld gives a load address have anything to load.
import ../../rules/map { Region }
import ./listing { Input, Output }
import ./regions { follows_on, max_alignment_gap }

const initialized_words: List<Text> = ["data", "text", "code", "func"]
const uninitialized_words: List<Text> = ["bss", "noinit", "no_init", "heap", "stack"]
const initialized_inputs: List<Text> = [".text", ".rodata", ".data"]

pub type Answer = surely | probably | probably_not | surely_not

// ld gives a load address even to a section that has nothing to load, such as .bss, and the map
// doesn't say which those are. These are the signs, with the surest first. A load address
// `is_shared` if the script is known to let several sections be stored there.
pub fn has_contents(outputs: [Output], at: Int, is_shared: Bool, regions: [Region]) -> Answer {
  output = outputs[at]
  load = output.load else return :surely_not
  if is_blank(output) { return :surely_not }

  // A later section at the same place may be another region's, which this one overflows into. At a
  // shared address, only a blank one is a sign.
  if outputs[at + 1..].first_where(
    it => load == (it.load else it.address)
      and (not is_shared or (it.load is not none and is_blank(it)))
  ) is some(later) {
    is_sure = later.load is not none and not begins_region(load, regions)
    return if is_sure { :surely_not } else { :probably_not }
  }

  if is_stored_next(outputs[at + 1..], load + output.size, regions)
      and share_a_load(outputs[max(0, at - 1)..]) {
    return :surely
  }

  is_named_initialized = output.is_named(initialized_words)
  if output.is_named(uninitialized_words) and not is_named_initialized { return :probably_not }
  has_values = output.inputs.any(is_initialized)
  if is_named_initialized and has_values { return :surely }

  // A region's first section has a load address only if the script gives it one, though a script
  // may give one to a NOLOAD section too. The same goes for a shared one.
  if is_shared or begins_region(output.address, regions) { return :probably }

  is_after_blank = outputs.get(at - 1) is some(previous) and extends_blank_section(output, previous)
  if is_named_initialized or has_values or not is_after_blank { :probably } else { :probably_not }
}

fn is_blank(output: Output) -> Bool { output.inputs.all(input => input.is_blank()) }

// Whether one of the sections is stored straight after `end`. One that begins a region would be
// there whatever came before it.
fn is_stored_next(outputs: [Output], end: Int, regions: [Region]) -> Bool {
  outputs.any(output => {
    start = output.load else output.address
    follows_on(start, end) and not begins_region(start, regions)
  })
}

// Neighbors with one load address show that room is left only for sections that have contents.
// After AT(address), load addresses keep step with the others, and leave room for every section.
fn share_a_load(outputs: [Output]) -> Bool {
  for i in 1..outputs.size {
    if outputs[i].load is not none and outputs[i].load == outputs[i - 1].load { return true }
  }

  false
}

fn begins_region(address: Int, regions: [Region]) -> Bool {
  regions.any(region => region.origin == address)
}

fn is_initialized(input: Input) -> Bool {
  input.size > 0
    and initialized_inputs.any(name => input.name == name or input.name.starts_with("{name}."))
}

fn extends_blank_section(output: Output, previous: Output) -> Bool {
  distance = output.address - (previous.address + previous.size)
  output.load == previous.load and 0 <= distance <= max_alignment_gap
}
