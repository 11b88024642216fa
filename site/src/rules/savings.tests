import ../reading/simple { read_map }

const text = """
  REGIONS
  ROM 0 1K flash
  SECTIONS
  .text 0 ROM
    0 1 c(print)
    1 20 c(format)
    21 300 c(copy)
  REFERENCES
  log.o -> c(print) print
  main.o -> c(print) print
  main.o -> c(copy) copy
  c(print) -> c(format) format
  c(format) -> c(print) print
  c(format) -> c(copy) copy
  """

test "a piece that something else still needs isn't counted as saved" {
  savings = savings_of(Firmware(read_map(text)))
  expect savings.map(
    it => (it.piece, Int(it.dropped.size), it.outcome.leaving.join(" "), it.outcome.freed.flash)
  ) == [("c(print)", 2, "c(print) c(format)", 21), ("c(copy)", 1, "", 0)]
}

test "an unexplained piece in either memory keeps what it needs, even through an empty piece" {
  memory = each("flash", "ram")
  more = """
    REGIONS
    OTHER 1K 1K {memory}
    SECTIONS
    .hooks 1K OTHER
      1K 4 c(hook)
    REFERENCES
    c(hook) -> c(empty) empty
    c(empty) -> c(copy) copy
    """
  savings = savings_of(Firmware(read_map("{text.replace("main.o -> c(copy)", "#")}\n{more}")))
  expect savings.map(it => (it.piece, it.outcome.freed.flash)) == [("c(print)", 21)]
}

test "a total has the piece that only its calls need, which goes with neither alone" {
  firmware = Firmware(read_map(text))
  expect total_of(["c(print)", "c(copy)"], firmware) == Outcome {
    leaving: ["c(print)", "c(copy)", "c(format)"],
    freed: Footprint { flash: 321 },
    still_read: none,
  }

  expect total_of([], firmware).leaving.is_empty()
}

test "a total has the bytes that its pieces share, once" {
  twins = """
    REGIONS
    ROM 0 1K flash
    SECTIONS
    .text 0 ROM
      0 100 c(copy)
      5 97 c(move)
    REFERENCES
    main.o -> c(copy) copy
    main.o -> c(move) move
    """
  firmware = Firmware(read_map(twins))
  expect savings_of(firmware).map(it => it.outcome.freed.flash) == [5, 2]
  expect total_of(["c(copy)", "c(move)"], firmware).freed.flash == 102
}

type Node = Int where 0 <= it <= 8

// Node 0 is the link command, and 1 is the application.
fn name_of(node: Int) -> Text {
  if node == 0 { link_command } else if node == 1 { "main.o" } else { "c({node})" }
}

// The slow way: a search of its own for each call.
fn leaving_without(called: Str, firmware: Firmware) -> List<Text> {
  others = firmware.kept.references.filter(link => link.to != called or link.from != "main.o")
  without = Trace(others + anchors(firmware), Set())
  firmware.kept.pulls.keys().filter(piece => not without.pulls.has(piece))
}

test "the pieces that go are those that a search without the call loses, in the same order" (
  drawn: List<(Node, Node)>,
  placed: List<(Node, Node)>,
) {
  parts = placed.filter(it => it.0 > 0).map(((node, at)) => "{at * 2} 3 {name_of(node)}")
  var map = read_map("REGIONS\nROM 0 1K flash\nSECTIONS\n.text 0 ROM\n{parts.join("\n")}")
  edges: List<(Node, Node)> = [(1, 2), (2, 3), (3, 4), (1, 5), (5, 6)]
  map.references = (drawn + edges).map(((from, to)) => Reference {
    from: name_of(from),
    to: name_of(to),
    symbol: "f",
  })

  firmware = Firmware(map)
  for saving in savings_of(firmware) {
    expect saving.outcome.leaving == leaving_without(saving.piece, firmware)
  }
}
