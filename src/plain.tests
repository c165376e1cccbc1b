// Slow and simple versions of the tuned code, for the tests to compare it with.
import u128 { U128 }

// Long multiplication, one limb at a time. The product is padded to the operands' total size.
pub fn product(a: [u64], b: [u64]) -> List<u64> {
  var limbs = List.filled(a.size + b.size, u64(0))
  for row, factor in b {
    var carry: u64 = 0
    for i, limb in a {
      wide = u128.mul_wide(limb, factor)
        .wrapping_add(U128 { low: limbs[row + i] })
        .wrapping_add(U128 { low: carry })
      (limbs[row + i], carry) = (wide.low, wide.high)
    }

    limbs[row + a.size] = carry
  }

  limbs
}

// Reads a number one digit at a time, and gives it no leading zero limb.
pub fn parse(word: [u8]) -> List<u64>? {
  after_prefix = word.strip_prefix("0x") else word.strip_prefix("0X")
  radix: u8 = if after_prefix is none { 10 } else { 16 }
  digits = after_prefix else word
  if digits.is_empty() { return none }

  var limbs = List<u64>()
  for digit in digits {
    var carry = u64(try digit.to_digit(radix))
    for edit limb in limbs {
      wide = u128.mul_wide(limb, radix).wrapping_add(U128 { low: carry })
      (limb, carry) = (wide.low, wide.high)
    }

    if carry != 0 { limbs.push(carry) }
  }

  limbs
}

pub fn hex(limbs: [u64]) -> Text {
  digits = limbs.reversed().map(limb => limb.hex(16)).join("")
  significant = digits.trim_start_chars("0")
  if significant.is_empty() { "0x0" } else { "0x{significant}" }
}

// What verify prints for an input, and the number of the bad line at which it stops, if any.
pub fn verify(input: [u8]) -> (Text, Int?) {
  var output = ""
  for index, line in input.lines() {
    words = line.cut('#').0.words().list()
    if words.is_empty() { continue }

    [a_word, b_word] = words else return (output, index + 1)
    a = parse(a_word) else return (output, index + 1)
    b = parse(b_word) else return (output, index + 1)
    output.add("{hex(a)} * {hex(b)} = {hex(product(a, b))}\n")
  }

  (output, none)
}
