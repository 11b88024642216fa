// Numbers as map files write them.
import ../rules/map { Address }

// Reads "0x8000".
pub fn parse_hex(word: Str) -> Address? {
  digits = try (word.strip_prefix("0x") else word.strip_prefix("0X"))
  Address.of(try digits.bytes.parse_digits(16))
}

// Reads "0x8000", "32768", "32K" or "1M".
pub fn parse_number(word: Str) -> Address? {
  if parse_hex(word) is some(number) { return number }
  if word.strip_suffix("K") is some(digits) { return parse_decimal(digits, 1024) }
  if word.strip_suffix("M") is some(digits) { return parse_decimal(digits, 1024 * 1024) }
  parse_decimal(word, 1)
}

fn parse_decimal(digits: Str, unit: Int) -> Address? {
  // "08000000" is surely hexadecimal that has lost its prefix, so it mustn't be read as decimal.
  if digits.size > 1 and digits.starts_with("0") { return none }
  Address.of(try (try digits.bytes.parse_digits(10)).checked_mul(unit))
}

expect parse_number(each("0x8000", "0X8000", "32768", "32K")) == 32768
expect parse_number("2M") == 2_097_152 and parse_number("0") == 0

expect parse_number(
  each("", "0x", "-4", "08000000", "1.5K", "0x1000000000001", "9999999999999999M")
) is none
