// Converts between numbers and their digits.
import ./decimal
import ./natural { Natural }

const hex_digits_per_limb = 16

// Reads decimal digits, or hexadecimal ones after 0x.
pub fn parse(word: [u8]) -> Natural? {
  hex = word.strip_prefix("0x") else word.strip_prefix("0X")
  if hex is some(digits) { parse_hex(digits) } else { parse_decimal(word) }
}

fn parse_hex(digits: [u8]) -> Natural? {
  Natural(try digit_groups(digits, 16, hex_digits_per_limb))
}

fn parse_decimal(digits: [u8]) -> Natural? {
  Natural(decimal.to_limbs(try digit_groups(digits, 10, decimal.digits_per_group)))
}

// The value of each group of `width` digits, with the lowest group first.
inline fn digit_groups(digits: [u8], radix: Int, width: Size) -> List<u64>? {
  require 2 <= radix <= 16, width > 0

  if digits.is_empty() { return none }
  var groups = List.filled(digits.size.ceil_div(width), u64(0)), end = digits.size
  for edit group in groups {
    start = max(end - width, 0)
    group = try digits[start..end].parse_digits_u64(radix)
    end = start
  }

  groups
}

// Lowercase, after 0x, and with no leading zeros.
pub fn hex(number: Natural) -> Text {
  highest = number.limbs.last() else return "0x0"
  var text = "0x{highest.hex(1)}"
  for limb in reverse number.limbs[..number.limbs.size - 1] {
    text.add(limb.hex(hex_digits_per_limb))
  }

  text
}
