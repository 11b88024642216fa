// How numbers and lists are written on the page.

pub fn bytes(count: Int) -> Text {
  if count == 1 { "1 byte" } else { "{count.with_commas()} bytes" }
}

pub fn signed(count: Int) -> Text {
  if count == 0 { return "0" }
  if count > 0 { "+{count.with_commas()}" } else { "−{count.abs().with_commas()}" }
}

pub fn hex(address: Int) -> Text { "0x{address.hex(8)}" }

// The first and the last of the addresses from `start` up to `end`.
pub fn address_range(start: Int, end: Int) -> Text { "{hex(start)}–{hex(end - 1)}" }

// Joins names as in "a, b and c".
pub fn listed(names: [Text]) -> Text {
  if names.size < 2 { return names.join("") }
  last = names.size - 1
  "{names[..last].join(", ")} and {names[last]}"
}

// The same with each name once, and only the first two of many.
pub fn listed_briefly(names: [Text]) -> Text {
  distinct = Set.of(names).keys()
  if distinct.size <= 3 { return listed(distinct) }
  "{distinct[0]}, {distinct[1]} and {distinct.size - 2} more"
}

expect listed_briefly(["a", "b", "a", "c", "d"]) == "a, b and 2 more"
expect bytes(1) == "1 byte" and bytes(1236) == "1,236 bytes"
expect hex(0x800_01ab) == "0x080001ab"
expect listed(["a"]) == "a" and listed(["a", "b", "c"]) == "a, b and c"
