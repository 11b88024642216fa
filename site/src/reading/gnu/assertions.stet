// Reads the linker script's assertions, which GNU ld lists among the sections.
import ../../rules/map { FailedAssertion }
import ../numbers { parse_hex }
import ./listing { Line }

// Each is listed as "0x0 ASSERT (condition, message)", and its value is 0 if it failed.
pub fn failed_assertions(lines: [Line]) -> List<FailedAssertion> {
  var failed = List<FailedAssertion>()
  for at, line in lines {
    (before, some(rest)) = line.text.cut_text("ASSERT (") else continue
    closing = match before.words().list() {
      [value] | [value, _, "="] if parse_hex(value) == 0 => ")"
      [value, "PROVIDE" | "PROVIDE_HIDDEN", _, "="] if parse_hex(value) == 0 => "))"
      else => continue
    }

    // A message may go on over several lines.
    var message: Text = after_condition(rest) else continue
    for next in lines[at + 1..] {
      if message.ends_with(closing) { break }
      message.add(" {next.text.trim()}")
    }

    message = (message.strip_suffix(closing) else message).trim()
    failed.push(FailedAssertion { message, line: line.number })
  }

  failed
}

// A condition has commas only inside brackets. The message isn't quoted, and may have anything.
fn after_condition(text: Str) -> Str? {
  var depth = 0
  for at in 0..text.size {
    if text[at] == '(' { depth += 1 }
    if text[at] == ')' { depth -= 1 }
    if text[at] == ',' and depth == 0 { return text[at + 1..] }
  }

  none
}
