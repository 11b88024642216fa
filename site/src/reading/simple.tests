const regions = "REGIONS\nROM 0x100 1K flash\nRAM 0x2000 256 ram  # The stack is here too.\n"

fn refusal(text: Str) -> Text {
  _ = read_map(text) catch problem { return problem.sentence() }
  "accepted"
}

test "each kind of line is read" {
  map = read_map(
    regions + """
      SECTIONS
      .data 0x2000 RAM from 0x180 ROM
        0x2004 6 main.o
        0x200a 0 empty.o
        0x200a 2 *fill*
      SYMBOLS
      0x2004 4 main.o speed
      REFERENCES
      main.o run -> libc.a(abs.o) abs
      main.o -> libc.a(div.o) div
      """
  )

  expect map.regions == [
    Region { name: "ROM", memory: :flash, origin: 256, size: 1024, line: 2 },
    Region { name: "RAM", memory: :ram, origin: 8192, size: 256, line: 3 },
  ]
  expect map.sections == [
    Section {
      name: ".data",
      home: Place { region: "RAM", address: 8192 },
      load: Place { region: "ROM", address: 384 },
      parts: [
        Part { offset: 4, size: 6, piece: "main.o", line: 6 },
        Part { offset: 10, size: 2, piece: none, line: 8 },
      ],
      line: 5,
    },
  ]
  expect map.symbols
    == [Symbol { name: "speed", address: 8196, size: 4, piece: "main.o", line: 10 }]
  expect map.references == [
    Reference { from: "main.o", caller: "run", to: "libc.a(abs.o)", symbol: "abs", line: 12 },
    Reference { from: "main.o", to: "libc.a(div.o)", symbol: "div", line: 13 },
  ]
}

test "Windows line endings and tabs make no difference" {
  expect read_map(regions.replace("\n", "\r\n").replace(" ", "\t")) == read_map(regions)
}

test "a section that's loaded from where it runs has no second place" {
  expect read_map(regions + "SECTIONS\n.text 0x100 ROM from 0x100 ROM").sections[0].load is none
}

test "a mistake is reported with its line" {
  expect refusal("") == "It lists no memory regions."
  expect refusal("\nDear Sir")
    == "Line 2: This is neither GNU ld's map nor the samples' layout, which begins with REGIONS."
  expect refusal(regions + "ROM 0 1 flash") == "Line 4: There's already a region called ROM."
  expect refusal(regions + "X 0 0 flash") == "Line 4: A region can't have a size of 0."
  expect refusal(regions + "X 0 1 tape") == "Line 4: A region is flash or ram, and not “tape”."
  expect refusal(regions + "X 0 -1 ram").starts_with("Line 4: “-1” should be a number")
  expect refusal(regions + "SECTIONS\n.a 0x100 FLASH") == "Line 5: There's no region called FLASH."
  expect refusal(regions + "SECTIONS\n.a 0xff ROM") == "Line 5: 0xff is before the start of ROM."
  expect refusal(regions + "SECTIONS\n0x100 1 a.o") == "Line 5: This part comes before any section."
  expect refusal(regions + "SECTIONS\n.a 0x104 ROM\n0x103 1 a.o")
    == "Line 6: This part begins before its section, .a."
  expect refusal(regions + "REFERENCES\na.o -> b.o").starts_with("Line 5: A reference is written")
}

type Word = Int where 0 <= it <= 11

const vocabulary: List<Text> = [
  "\n", "\nSECTIONS\n", "\nSYMBOLS\n", "\nREFERENCES\n", "\n.a 0x100 ROM", "ROM", "from", "->", "0",
  "0x100", "0x1000000000000", "#",
]

test "no jumble of words makes the reader panic" (words: List<Word>) {
  expect not refusal(regions + words.map(word => vocabulary[word]).join(" ")).is_empty()
}
