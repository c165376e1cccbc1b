// Converts between numbers and their digits.
import codec
import ./decimal
import ./natural { Natural }

const hex_digits_per_limb = 16

// Reads decimal digits, or hexadecimal ones after 0x.
pub fn parse(word: [u8]) -> Natural? {
  hex = word.strip_prefix("0x") else word.strip_prefix("0X")
  if hex is some(digits) { parse_hex(digits) } else { parse_decimal(word) }
}

fn parse_hex(digits: [u8]) -> Natural? {
  if digits.is_empty() { return none }

  // The highest limb has from 1 to 16 digits, and the others have all of theirs.
  highest = (digits.size - 1) / hex_digits_per_limb
  highest_end = digits.size - highest * hex_digits_per_limb
  bytes = try codec.from_hex(digits[highest_end..])
  var limbs = List.filled(highest + 1, u64(0))
  limbs[highest] = try digits[..highest_end].parse_digits_u64(16)
  for i in 0..highest { limbs[highest - 1 - i] = bytes.load_be64(8 * i) }
  Natural(limbs)
}

fn parse_decimal(digits: [u8]) -> Natural? {
  if digits.is_empty() { return none }

  var groups = List.filled(digits.size.ceil_div(decimal.digits_per_group), u64(0))
  var end = digits.size
  for edit group in groups {
    start = max(end - decimal.digits_per_group, 0)
    group = try digits[start..end].parse_digits_u64(10)
    end = start
  }

  Natural(decimal.to_limbs(groups))
}

// Lowercase, after 0x, and with no leading zeros. It calls `drain` after each kilobyte or less,
// which may empty `text`, so that a long number needn't be held whole.
pub fn add_hex<E>(edit text: Text, number: Natural, drain: fn(edit Text) fails E) {
  text.add("0x{(number.limbs.last() else 0).hex(1)}")
  drain(edit text)

  var bytes = [u8(0); 512], end = number.limbs.size - 1
  while end > 0 {
    count = min(end, bytes.size / 8)
    for i in 0..count { bytes.store_be64(8 * i, number.limbs[end - 1 - i]) }
    codec.add_hex(edit text, bytes[..8 * count])
    drain(edit text)
    end -= count
  }
}
