import ./map { Part, Place }

type Small = Int where 0 <= it <= 40
data Drawn { offset: Small, extra: Small, is_padding: Bool }

const flash = Region { name: "FLASH", memory: :flash, origin: 100, size: 50 }

fn measure_parts(parts: List<Part>) -> Usage {
  measure(flash, [Section { name: ".text", home: Place { region: "FLASH", address: 100 }, parts }])
}

fn code(offset: Int, size: Int, piece: Text = "a.o") -> Part { Part { offset, size, piece } }

fn figures(usage: Usage) -> (Int, Int, Int, Int) {
  (usage.used, usage.padding, usage.free, usage.overflow)
}

expect figures(measure_parts([])) == (0, 0, 50, 0)

test "a region that's exactly full fits, and one more byte overflows by one" {
  expect figures(measure_parts([code(0, 50)])) == (50, 0, 0, 0)
  expect figures(measure_parts([code(0, 51)])) == (51, 0, 0, 1)
}

test "a gap doesn't excuse an overflow" {
  expect figures(measure_parts([code(45, 8)])) == (8, 0, 45, 3)
}

test "an overlap is charged to the part that begins first" {
  usage = measure_parts([code(4, 10, piece: "late.o"), code(0, 8, piece: "early.o")])
  expect usage.runs.map(run => (run.size(), run.fill, run.owner?.piece else ""))
    == [(4, :used, "early.o"), (4, :overlap, "early.o"), (6, :used, "late.o"), (36, :free, "")]
}

test "the totals agree with painting the bytes one at a time" (drawn: List<Drawn>) {
  var claims = List.filled(81, 0), is_padded = List.filled(81, false), highest = 0
  parts = drawn.map(it => Part {
    offset: it.offset,
    size: it.extra + 1,
    piece: if it.is_padding { none } else { "a.o" },
  })

  for part in parts {
    for at in part.offset..part.offset + part.size {
      if part.piece is none { is_padded[at] = true } else { claims[at] += 1 }
      highest = max(highest, at + 1)
    }
  }

  var padding = 0, gaps = 0
  for at in 0..highest {
    if claims[at] > 0 { continue }
    if is_padded[at] { padding += 1 } else { gaps += 1 }
  }

  usage = measure_parts(parts)
  free = gaps + max(0, 50 - highest)
  expect figures(usage) == (claims.count(n => n > 0), padding, free, max(0, highest - 50))
  expect (usage.gaps, usage.overlapping) == (gaps, claims.count(n => n > 1))
}
