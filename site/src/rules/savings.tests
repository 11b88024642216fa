import ../reading/simple { read_map }

const text = """
  REGIONS
  ROM 0 1K flash
  SECTIONS
  .text 0 ROM
    0 1 c(print)
    1 20 c(format)
    21 300 c(copy)
  REFERENCES
  log.o -> c(print) print
  main.o -> c(print) print
  main.o -> c(copy) copy
  c(print) -> c(format) format
  c(format) -> c(print) print
  c(format) -> c(copy) copy
  """

test "a piece that something else still needs isn't counted as saved" {
  savings = savings_of(Firmware(read_map(text)))
  expect savings.map(it => (it.piece, Int(it.uses.size), it.leaving.join(" "), it.freed.flash))
    == [("c(print)", 2, "c(print) c(format)", 21), ("c(copy)", 1, "", 0)]
}
