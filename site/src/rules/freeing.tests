import ./map { Part, Place, Region, Section }
import ./usage { measure }

type Bytes = Int where 1 <= it <= 60

// A section follows the one before, or has a fixed address, which the map shows only by the gap or
// the overlap that it leaves.
type Position = following | apart(Bytes) | overlapping
data Drawn { position: Position, size: Bytes, is_leaving: Bool }

fn piece_of(section: Drawn) -> Text {
  if section.is_leaving { "l.a(x.o)" } else { "main.o" }
}

fn addresses_of(drawn: [Drawn]) -> List<Int> {
  var end = 0
  drawn.map(section => {
    address = match section.position {
      :following => end
      :apart(extra) => end + 31 + extra
      :overlapping => max(0, end - 1)
    }

    end = address + section.size
    address
  })
}

fn first_link(drawn: [Drawn], size: Int) -> Usage {
  addresses = addresses_of(drawn)
  sections = List.filled_by(drawn.size, i => Section {
    name: ".text",
    home: Place { region: "FLASH", address: addresses[i] },
    parts: [Part { offset: 0, size: drawn[i].size, piece: piece_of(drawn[i]) }],
  })

  measure(Region { name: "FLASH", memory: :flash, origin: 0, size }, sections)
}

// How far a second link gets without the piece.
fn second_top(drawn: [Drawn]) -> Int {
  var end = 0, top = 0
  for i, address in addresses_of(drawn) {
    if drawn[i].position is not :following { end = address }
    if drawn[i].is_leaving { continue }
    end += drawn[i].size
    top = max(top, end)
  }

  top
}

test "a second link fits whenever a saving is said to cover the overflow" (
  drawn: List<Drawn>,
  size: Bytes,
) {
  usage = first_link(drawn, size * 3)
  if usage.overflow > 0 and relief(usage, ["l.a(x.o)"]) is :covers {
    expect second_top(drawn) <= size * 3
  }
}

test "with no fixed address, a second link is just as short as it's said to be" (
  drawn: List<Drawn>,
  size: Bytes,
) {
  packed = drawn.map(it => Drawn { ..it, position: :following })
  left = second_top(packed) - size
  expected: Relief = if left > 0 { :falls_short(left) } else { :covers }
  expect relief(first_link(packed, size), ["l.a(x.o)"]) == expected
}
