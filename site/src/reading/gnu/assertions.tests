import ../../findings { findings_of }
import ../../rules/firmware { Firmware }
import ./reader { read_gnu_map }

// How GNU ld 2.40 lists each way of writing one. The last is 0 because it held.
table Form   | before: Str     | after: Str | is_whole_value: Bool {
  plain      | ""              | ""         | true
  assigned   | "ok = "         | ""         | true
  to_dot     | ". = "          | ""         | true
  provided   | "PROVIDE (x = " | ")"        | true
  subtracted | "x = ("         | " - 0x1)"  | false
}

table Condition | text: Str {
  constant      | "0x0"
  comparison    | "(_etext <= 0x8000008)"
  with_a_comma  | "(MAX (_etext, 0x4) < 0x2)"
  choice        | "DEFINED (nope)?0x0:0x1"
}

table Message | written: Str                  | quoted: Str {
  plain       | "too large"                   | "too large"
  punctuated  | "RAM (all, of it), ok = 1 :)" | "RAM (all, of it), ok = 1 :)"
  on_lines    | "\nERROR(rt): too\nlarge"     | "ERROR(rt): too large"
  empty       | ""                            | ""
}

table Value | text: Str {
  zero      | "0x0000000000000000"
  short     | "0x00000000"
  one       | "0x0000000000000001"
  huge      | "0xffffffffffffffff"
}

data Drawn { form: Form, condition: Condition, message: Message, value: Value }

fn written(it: Drawn) -> Text {
  call = "ASSERT ({it.condition.text}, {it.message.written})"
  "    {it.value.text}    {it.form.before}{call}{it.form.after}\n"
}

test "the errors are just the assertions that failed, however and wherever they're written" (
  before: List<Drawn>,
  inside: List<Drawn>,
  after: List<Drawn>,
) {
  text = """
    Memory Configuration
    FLASH 0x100 0x100 xr
    Linker script and memory map
    {before.map(written).join("")}
    .text 0x100 0x10
     .text 0x100 0x10 main.o
    {inside.map(written).join("")}
    OUTPUT(toy.elf)
    {after.map(written).join("")}
    """

  failed =
    (before + inside + after).filter(it => it.value is :zero | :short and it.form.is_whole_value)
  expect findings_of(Firmware(read_gnu_map(text))).map(it => (it.severity.label, it.text))
    == failed.map(it => ("Error", "The link failed an assertion: “{it.message.quoted}”"))
}
