// Verify mode, in which each line of the input has two numbers to multiply.
import ./digits
import ./natural

pub table BadLine | message: Str {
  not_two_numbers | "expected two numbers"
  not_a_number    | "expected decimal digits, or hexadecimal ones after 0x"
}

const spaces = ascii_set(" \t\n\r\u{c}")

// Returns the line to print, or none if there's only a comment or white space.
pub fn product_line(line: [u8], thresholds: [Int]) -> Text? {
  (content, _) = line.cut('#')
  (a_word, after_a) = first_word(content)
  if a_word.is_empty() { return none }

  (b_word, after_b) = first_word(after_a)
  if b_word.is_empty() or not first_word(after_b).0.is_empty() { fail BadLine.not_two_numbers }
  a = digits.parse(a_word) else fail BadLine.not_a_number
  b = digits.parse(b_word) else fail BadLine.not_a_number
  product = natural.checked_product(a, b, thresholds)

  var text = ""
  text.reserve(2 * digits.hex_digits_per_limb * (a.limbs.size + b.limbs.size + 1))
  digits.add_hex(edit text, a)
  text.add(" * ")
  digits.add_hex(edit text, b)
  text.add(" = ")
  digits.add_hex(edit text, product)
  text.add("\n")
  text
}

// Returns the word, which is empty if there's none, and what follows it. On long words this is much
// faster than `words`.
fn first_word(text: [u8]) -> ([u8], [u8]) {
  rest = text[text.skip(0, spaces)..]
  end = rest.find_in_or_end(spaces)
  (rest[..end], rest[end..])
}
