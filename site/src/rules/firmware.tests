import ../reading/simple { read_map }

const text = """
  REGIONS
  ROM 0 100 flash
  CAL 100 100 flash
  RAM 1000 100 ram
  SECTIONS
  .text 0 ROM
    0 40 main.o
    0 40 lib.a(twin.o)
  .data 1000 RAM from 40 ROM
    1000 8 main.o
  .bss 1008 RAM
    1008 16 main.o
  .cal 100 CAL
    100 3 main.o
  SYMBOLS
  0 40 main.o main
  0 40 main.o start
  REFERENCES
  main.o -> lib.a(empty.o) nothing
  """

test "a piece pays for initialized variables in both memories, and for shared bytes once" {
  firmware = Firmware(read_map(text))
  expect firmware.pieces.map((piece, it) => (piece, it.flash, it.ram))
    == [("main.o", 40 + 8 + 3, 8 + 16), ("lib.a(twin.o)", 0, 0), ("lib.a(empty.o)", 0, 0)]
}
