// Verify mode, in which each line of the input has two numbers to multiply.
import ./digits
import ./natural

pub table BadLine | message: Str {
  not_two_numbers | "expected two numbers"
  not_a_number    | "expected decimal digits, or hexadecimal ones after 0x"
}

// Returns the line to print, or none if there's only a comment or white space.
pub fn product_line(line: [u8], thresholds: [Int]) -> Text? {
  (content, _) = line.cut('#')
  words = content.words().list()
  if words.is_empty() { return none }

  [a_word, b_word] = words else fail BadLine.not_two_numbers
  a = digits.parse(a_word) else fail BadLine.not_a_number
  b = digits.parse(b_word) else fail BadLine.not_a_number
  product = natural.checked_product(a, b, thresholds)
  "{digits.hex(a)} * {digits.hex(b)} = {digits.hex(product)}\n"
}
