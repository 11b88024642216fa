const sections: List<Section> = [
  Section {
    name: ".data",
    home: Place { region: "RAM", address: 1000 },
    load: Place { region: "FLASH", address: 40 },
    parts: [Part { offset: 0, size: 6, piece: "a.o" }, Part { offset: 6, size: 2, piece: none }],
  },
  Section {
    name: ".text",
    home: Place { region: "FLASH", address: 0 },
    parts: [Part { offset: 8, size: 32, piece: "b.o" }],
  },
]

fn spans(region: Str) -> List<(Int, Int, Bool)> {
  blocks_in(region, sections).map(block => (block.start, block.end, block.is_initial_values))
}

test "initialized variables and their padding are in both regions" {
  expect spans("RAM") == [(1000, 1006, false), (1006, 1008, false)]
  expect spans("FLASH") == [(8, 40, false), (40, 46, true), (46, 48, true)]
}

expect spans("EEPROM").is_empty()

test "a piece's blocks in a section are added up, with each byte once" {
  blocks =
    [(0, 10), (2, 4), (8, 12), (20, 23)].map(((start, end)) => Block { start, end, piece: "a.o" })
  expect holdings(blocks, "a.o").map(it => (it.start, it.end, it.size)) == [(0, 23, 15)]
}
