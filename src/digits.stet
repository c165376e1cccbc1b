// Converts between numbers and their digits.
import ./limbs
import ./natural { Natural }

const hex_digits_per_limb = 16
const decimal_digits_per_limb = 19
const decimal_limb_base: u64 = 10_000_000_000_000_000_000

// Reads decimal digits, or hexadecimal ones after 0x.
pub fn parse(word: [u8]) -> Natural? {
  hex = word.strip_prefix("0x") else word.strip_prefix("0X")
  if hex is some(digits) { parse_hex(digits) } else { parse_decimal(word) }
}

fn parse_hex(digits: [u8]) -> Natural? {
  Natural(try digit_groups(digits, 16, hex_digits_per_limb))
}

fn parse_decimal(digits: [u8]) -> Natural? {
  groups = try digit_groups(digits, 10, decimal_digits_per_limb)

  // Each group, from the highest down, makes the number so far one limb longer.
  var number = List.filled(groups.size, u64(0)), next = List.filled(groups.size, u64(0))
  for size in 0..groups.size {
    next[size] = limbs.set_product(edit next[..size], number[..size], decimal_limb_base)
    _ = limbs.add_limb(edit next[..size + 1], groups[groups.size - 1 - size])
    swap(edit number, edit next)
  }

  Natural(number)
}

// The value of each group of `width` digits, with the lowest group first.
fn digit_groups(digits: [u8], radix: u8, width: Size) -> List<u64>? {
  require 2 <= radix <= 16, width > 0

  if digits.is_empty() { return none }
  var groups = List<u64>(), end = digits.size
  while end > 0 {
    start = max(end - width, 0)
    var group: u64 = 0
    for digit in digits[start..end] { group = group * radix + u64(try digit.to_digit(radix)) }
    groups.push(group)
    end = start
  }

  groups
}

// Lowercase, after 0x, and with no leading zeros.
pub fn hex(number: Natural) -> Text {
  highest = number.limbs.last() else return "0x0"
  var text = "0x{highest.hex(1)}"
  for limb in reverse number.limbs[..number.limbs.size - 1] {
    text.add(limb.hex(hex_digits_per_limb))
  }

  text
}
