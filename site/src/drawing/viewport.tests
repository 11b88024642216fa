import ../rules/map { Region }
import ../rules/usage { measure }

fn whole(size: Int) -> Viewport {
  Viewport.whole(measure(Region { name: "RAM", memory: :ram, origin: 4096, size }, []))
}

fn shown(viewport: Viewport) -> (Int, Int) { (viewport.start(), viewport.end()) }

test "zooming keeps the address under the pointer" {
  expect shown(whole(1024).zoomed(4.0, 0.25)) == (4288, 4544)
  expect whole(1024).zoomed(4.0, 0.25).address_at(0.25) == whole(1024).address_at(0.25)
}

expect shown(whole(1024).zoomed(2.0, 0.5).dragged(0.25)) == (4224, 4736)
expect shown(whole(1024).framing(4200, 4300)) == (4170, 4330)
expect shown(whole(4).zoomed(100.0, 0.5)) == (4096, 4100)
expect whole(600).ticks() == [4096, 4224, 4352, 4480, 4608]

type Move = zoom(scale: u16, at: u8) | drag(i8) | frame(start: u16, size: u8)

test "no moves can take the strip out of its region" (moves: List<Move>) {
  var viewport = whole(1000)
  for move in moves {
    viewport = match move {
      :zoom(scale, at) => viewport.zoomed(F64(scale) / 7.0, F64(at) / 200.0)
      :drag(amount) => viewport.dragged(F64(amount) / 30.0)
      :frame(start, size) => viewport.framing(start, Int(start) + size)
    }

    expect 4096 <= viewport.start() <= viewport.end() - 16 and viewport.end() <= 5096
  }
}
