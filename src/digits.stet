// Converts between numbers and their digits.
part proofs/digits

import codec
import ./decimal
import ./natural { Natural }
import ./output { Output }
import ./positional { split_at, value, weight }

const hex_digits_per_limb = 16

// The number that a word spells, if it's one.
pub spec fn number_in(word: [u8]) -> Int? {
  is_hex = word.size >= 2 and word[0] == '0' and word[1] is 'x' | 'X'
  if is_hex { spelled_by(word[2..], 16) } else { spelled_by(word, 10) }
}

spec fn spelled_by(digits: [u8], radix: Int) -> Int? {
  if digits.size > 0 and are_digits(digits, radix) { value_of_digits(digits, radix) } else { none }
}

spec fn are_digits(digits: [u8], radix: Int) -> Bool {
  every c in digits { digit_of(c) < radix }
}

// Reads decimal digits, or hexadecimal ones after 0x.
pub fn parse(word: [u8]) -> Natural? {
  claim (result is none) == (number_in(word) is none)
  claim if result is some(number) { number_in(word) == value(number.limbs) }

  hex = word.strip_prefix("0x") else word.strip_prefix("0X")
  if hex is some(digits) { parse_hex(digits) } else { parse_decimal(word) }
}

fn parse_hex(digits: [u8]) -> Natural? {
  claim (result is none) == (spelled_by(digits, 16) is none)
  claim if result is some(number) { value(number.limbs) == value_of_digits(digits, 16) }

  if digits.is_empty() { return none }

  // The highest limb has from 1 to 16 digits, and the others have all of theirs.
  highest = (digits.size - 1) / hex_digits_per_limb
  highest_end = digits.size - highest * hex_digits_per_limb
  bytes = try codec.from_hex(digits[highest_end..])
  var limbs = List.filled(highest + 1, u64(0))
  proof few_digits_fit(digits[..highest_end], 16, hex_digits_per_limb)
  limbs[highest] = try digits[..highest_end].parse_digits_u64(16)
  proof pairs_are_bytes(digits[highest_end..])

  for i in 0..highest {
    invariant value(limbs[highest - i..]) == value_of_digits(digits[..highest_end + 16 * i], 16)

    limbs[highest - 1 - i] = bytes.load_be64(8 * i)

    // Each limb is eight bytes, and so the next 16 digits.
    proof {
      at = highest_end + 16 * i
      bytes_of_hex(bytes[8 * i..8 * i + 8], digits[at..at + 16])
      split_digits(digits[..at + 16], at, 16)
      split_at(limbs[highest - 1 - i..], 1)
    }
  }

  Natural(limbs)
}

fn parse_decimal(digits: [u8]) -> Natural? {
  claim (result is none) == (spelled_by(digits, 10) is none)
  claim if result is some(number) { value(number.limbs) == value_of_digits(digits, 10) }

  if digits.is_empty() { return none }

  var groups = List.filled(digits.size.ceil_div(decimal.digits_per_group), u64(0))
  var end = digits.size
  for i, edit group in groups {
    invariant end == max(digits.size - 19 * i, 0), are_digits(digits[end..], 10)

    // Each group so far is the value of its own digits.
    invariant every k in 0..i { groups[k] == group_at(digits, k) }

    start = max(end - decimal.digits_per_group, 0)
    proof few_digits_fit(digits[start..end], 10, decimal.digits_per_group)
    group = try digits[start..end].parse_digits_u64(10)
    end = start
  }

  proof groups_spell(groups, digits)
  Natural(decimal.to_limbs(groups))
}

// Lowercase, after 0x, and with no leading zeros.
pub spec fn hex_text(n: Int) -> [u8] { "0x" + hex_digits(n) }

spec fn hex_digits(n: Int) -> [u8] {
  decreases n

  last = ["0123456789abcdef"[n.floor_mod(16)]]
  if n < 16 { last } else { hex_digits(n / 16) + last }
}

// It adds a kilobyte or less at a time, and passes `write` what has to be written meanwhile.
pub fn add_hex<E>(edit output: Output, number: Natural, write: fn(Str) fails E) {
  spec start = (old output).contents()
  claim if succeeds { output.contents() == start + hex_text(value(number.limbs)) }

  top = (number.limbs.last() else 0).hex(1)
  output.add("0x")
  output.add(top)
  output.flush_if_full(write)
  proof one_spelling(top.bytes)
  prove if number.limbs.size > 0 {
    value(number.limbs[number.limbs.size - 1..]) == number.limbs[number.limbs.size - 1]
  }

  var bytes = [u8(0); 512], end = number.limbs.size - 1
  while end > 0 {
    // The top limb isn't 0, so the zeros that follow it aren't leading ones.
    invariant end < number.limbs.size, if end >= 0 { value(number.limbs[end..]) > 0 }
    invariant output.contents() == start + hex_text(value(number.limbs[max(end, 0)..]))

    count = min(end, bytes.size / 8)
    for i in 0..count {
      invariant big_endian(bytes[..8 * i]) == value(number.limbs[end - i..end])

      spec before = bytes
      bytes.store_be64(8 * i, number.limbs[end - 1 - i])
      proof {
        big_endian_join(before[..8 * i], bytes[8 * i..8 * i + 8])
        split_at(number.limbs[end - 1 - i..end], 1)
      }
    }

    output.add_hex(bytes[..8 * count])
    output.flush_if_full(write)
    proof more_limbs_follow(number.limbs[end - count..], count, bytes[..8 * count])
    end -= count
  }
}
