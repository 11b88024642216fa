import ../reading/simple { read_map }

const text = """
  REGIONS
  ROM 0 1K flash
  SECTIONS
  .text 0 ROM
    0 1 c(print)
    1 20 c(format)
    21 300 c(copy)
  REFERENCES
  log.o -> c(print) print
  main.o -> c(print) print
  main.o -> c(copy) copy
  c(print) -> c(format) format
  c(format) -> c(print) print
  c(format) -> c(copy) copy
  """

test "a piece that something else still needs isn't counted as saved" {
  savings = savings_of(Firmware(read_map(text)))
  expect savings.map(it => (it.piece, Int(it.uses.size), it.leaving.join(" "), it.freed.flash))
    == [("c(print)", 2, "c(print) c(format)", 21), ("c(copy)", 1, "", 0)]
}

test "an unexplained piece in either memory keeps what it needs, even through an empty piece" {
  memory = each("flash", "ram")
  more = """
    REGIONS
    OTHER 1K 1K {memory}
    SECTIONS
    .hooks 1K OTHER
      1K 4 c(hook)
    REFERENCES
    c(hook) -> c(empty) empty
    c(empty) -> c(copy) copy
    """
  savings = savings_of(Firmware(read_map("{text.replace("main.o -> c(copy)", "#")}\n{more}")))
  expect savings.map(it => (it.piece, it.freed.flash)) == [("c(print)", 21)]
}
