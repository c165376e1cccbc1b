// Why a number and its digits have the same value.
part of digits

proof fn split_digits(digits: [u8], at: Int, radix: Int) {
  require 0 <= at <= digits.size
  claim value_of_digits(digits, radix)
    == value_of_digits(digits[..at], radix) * radix.power(digits.size - at)
      + value_of_digits(digits[at..], radix)

  if at < digits.size { split_digits(digits[..digits.size - 1], at, radix) }
}

proof fn digits_are_below(digits: [u8], radix: Int) {
  require radix >= 1, are_digits(digits, radix)
  claim value_of_digits(digits, radix) < radix.power(digits.size)

  if digits.size > 0 { digits_are_below(digits[..digits.size - 1], radix) }
}

proof fn few_digits_fit(digits: [u8], radix: Int, most: Int) {
  require digits.size <= most, (radix == 10 and most == 19) or (radix == 16 and most == 16)
  claim if are_digits(digits, radix) { value_of_digits(digits, radix) < 1 << 64 }

  if are_digits(digits, radix) { digits_are_below(digits, radix) }
  power_grows_with_exponent(radix, digits.size, most)
}

proof fn pairs_are_bytes(digits: [u8]) {
  claim if codec.hex_decoded(digits) is some(bytes) {
    bytes.size * 2 == digits.size and every j in 0..bytes.size {
      bytes[j] == digit_of(digits[2 * j]) * 16 + digit_of(digits[2 * j + 1])
    }
  }

  if digits.size >= 2 { pairs_are_bytes(digits[..digits.size - 2]) }
}

proof fn bytes_of_hex(bytes: [u8], digits: [u8]) {
  require digits.size == 2 * bytes.size
  require every j in 0..bytes.size {
    bytes[j] == digit_of(digits[2 * j]) * 16 + digit_of(digits[2 * j + 1])
  }

  claim big_endian(bytes) == value_of_digits(digits, 16)

  if bytes.size > 0 {
    bytes_of_hex(bytes[..bytes.size - 1], digits[..digits.size - 2])
  }
}

// Group k of some decimal digits, counting from the last.
spec fn group_at(digits: [u8], k: Int) -> Int {
  require k >= 0

  value_of_digits(digits[max(digits.size - 19 * (k + 1), 0)..max(digits.size - 19 * k, 0)], 10)
}

proof fn groups_spell(groups: [u64], digits: [u8]) {
  require digits.size <= 19 * groups.size
  require every k in 0..groups.size { groups[k] == group_at(digits, k) }
  claim decimal.value_of_groups(groups) == value_of_digits(digits, 10)

  if groups.size > 0 {
    start = max(digits.size - 19, 0)
    groups_spell(groups[1..], digits[..start])
    split_digits(digits, start, 10)
    prove Int(10).power(19) == decimal.group_base
  }
}

spec fn are_lowercase_hex(digits: [u8]) -> Bool {
  every c in digits { c is '0'..='9' | 'a'..='f' }
}

proof fn digits_follow(n: Int, digits: [u8]) {
  require n > 0, are_lowercase_hex(digits)
  claim hex_digits(n * Int(16).power(digits.size) + value_of_digits(digits, 16))
    == hex_digits(n) + digits

  if digits.size > 0 {
    last = digits.size - 1
    digits_follow(n, digits[..last])
  }
}

// Digits that are too few to have a leading zero are the ones that hex_digits gives.
proof fn one_spelling(digits: [u8]) {
  require digits.size >= 1, are_lowercase_hex(digits)
  require digits.size == 1 or value_of_digits(digits, 16) >= 1 << (4 * (digits.size - 1))
  claim hex_digits(value_of_digits(digits, 16)) == digits

  last = digits.size - 1
  if last > 0 { one_spelling(digits[..last]) }
}

proof fn limb_is_16_digits(count: Int) {
  require count >= 0
  claim Int(16).power(16 * count) == weight(count)

  if count > 0 { limb_is_16_digits(count - 1) }
}

// The lowest `count` limbs are written with all their digits, after those of the limbs above.
proof fn more_limbs_follow(limbs: [u64], count: Int, bytes: [u8]) {
  require 0 <= count <= limbs.size, value(limbs[count..]) > 0
  require bytes.size == 8 * count, big_endian(bytes) == value(limbs[..count])
  claim value(limbs) > 0,
    hex_digits(value(limbs)) == hex_digits(value(limbs[count..])) + codec.hex_of(bytes)

  codec.hex_digits_match_bytes(bytes)
  bytes_of_hex(bytes, codec.hex_of(bytes))
  digits_follow(value(limbs[count..]), codec.hex_of(bytes))
  limb_is_16_digits(count)
  split_at(limbs, count)
}
