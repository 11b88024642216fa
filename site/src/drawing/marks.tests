import ../rules/map { Part, Place, Region }
import ../rules/usage { Usage, measure }

// 20,000 parts of 3 bytes, each followed by a gap of 1, and then 20,001 free bytes.
fn crowded() -> Usage {
  parts = List.filled_by(20_000, i => Part { offset: i * 4, size: 3, piece: "a.o" })
  section = Section { name: ".text", home: Place { region: "ROM", address: 0 }, parts }
  measure(Region { name: "ROM", memory: :flash, origin: 0, size: 100_000 }, [section])
}

test "a crowded region is covered by few marks and pins, until it's zoomed" {
  usage = crowded()
  whole = Viewport.whole(usage)
  drawn = marks(usage.runs, whole)
  expect drawn.size <= 802 and (drawn.sum(mark => mark.extent.width) - 100.0).abs() < 0.001
  expect drawn.all(mark => mark.run.fill is not :gap)
  expect 79 <= pins(usage.runs, whole, :gap).size <= 80

  close = whole.framing(7, 9)
  expect marks(usage.runs, close).map(mark => mark.run.start) == [0, 3, 4, 7, 8, 11, 12, 15]
  expect pins(usage.runs, close, :gap).map(mark => mark.run.start) == [3, 7, 11, 15]
  expect run_at(usage.runs, 2)?.start == 0 and run_at(usage.runs, 3)?.start == 3
  expect run_at(usage.runs, -1) is none and run_at(usage.runs, 100_000) is none
}
