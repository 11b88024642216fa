const text = """
  LOAD main.o
  .a_very_long_name
                  0x00000100       0x10 load address 0x00000800
   *(.text*)
                  0x00000100        0x4 LONG 0x1
   .text.a_very_long_name
                  0x00000104        0x8 My Project/main.o
                                    0xc (size before relaxing)
                  0x00000104                Motor::operator=(Motor const&)
                  0x00000110                . = ALIGN (0x8)
   *fill*         0x0000010c        0x4 ff
  """

test "wrapped lines, spaces in names and the script's own lines are told apart" {
  [output] = read_outputs(text.lines().map(it => Line { number: 0, text: it })) else panic("one")
  expect (output.address, output.size, output.load) == (256, 16, some(2048))
  expect output.inputs.map(it => (it.address, it.size, it.piece else "padding"))
    == [(256, 4, "linker script"), (260, 8, "My Project/main.o"), (268, 4, "padding")]
  expect output.inputs.flat_map(it => it.labels).map(it => it.name)
    == ["Motor::operator=(Motor const&)"]
}
