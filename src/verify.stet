// Verify mode, in which each line of the input has two numbers to multiply.
import ./digits { hex_text, number_in }
import ./natural { Disagreement, Natural }
import ./output { Output }
import ./positional { value }
import ./shared_work

pub table BadLine | message: Str {
  not_two_numbers | "expected two numbers"
  not_a_number    | "expected decimal digits, or hexadecimal ones after 0x"
}

pub type Problem = bad_line(BadLine) | disagreement(Disagreement)

// This waits for its turn to be printed as limbs, which take half the memory that digits do.
pub type Product { a: Natural, b: Natural, result: Natural }
  claim value(@result.limbs) == value(@a.limbs) * value(@b.limbs)

// What came of some lines. If there's a problem, it's in the last line that was read.
pub data Batch { products: List<Product> = [], lines_read: Int = 0, problem: Problem? = none }

// Shorter operands than these, taken together, aren't worth waking other cores for.
const min_shared_size = 512

const spaces = ascii_set(" \t\n\r\u{c}")

// A batch that's this long has a line of some 3,000 limbs or more, on which the other cores would
// have to wait. So it's best run by itself, with all of them sharing its work.
pub fn is_long(lines: [u8]) -> Bool { lines.size > 160 * 1024 }

pub fn run_batch(lines: [u8], thresholds: [Int]) -> Batch {
  var batch = Batch {}
  for line in lines.lines() {
    batch.lines_read += 1
    found = product_of(line, thresholds, is_long(lines)) catch e {
      batch.problem = match e {
        BadLine(bad) => :bad_line(bad)
        Disagreement(disagreement) => :disagreement(disagreement)
      }

      break
    }

    if found is some(product) { batch.products.push(product) }
  }

  batch
}

// Returns none if there's only a comment or white space.
fn product_of(line: [u8], thresholds: [Int], is_shared: Bool) -> Product? {
  (content, _) = line.cut('#')
  (a_word, after_a) = first_word(content)
  if a_word.is_empty() { return none }

  (b_word, after_b) = first_word(after_a)
  if b_word.is_empty() or not first_word(after_b).0.is_empty() { fail BadLine.not_two_numbers }
  product_of_words(a_word, b_word, thresholds, is_shared)
}

fn product_of_words(a_word: [u8], b_word: [u8], thresholds: [Int], is_shared: Bool) -> Product {
  claim fails == (number_in(a_word) is none or number_in(b_word) is none)
  claim if succeeds {
    number_in(a_word) == value(result.a.limbs) and number_in(b_word) == value(result.b.limbs)
  }

  a = digits.parse(a_word) else fail BadLine.not_a_number
  b = digits.parse(b_word) else fail BadLine.not_a_number
  product = if is_shared and a.limbs.size + b.limbs.size >= min_shared_size {
    shared_work.checked_product(a, b, thresholds)
  } else {
    natural.checked_product(a, b, thresholds)
  }

  Product { a, b, result: product }
}

// `write` is as in digits.add_hex.
pub fn Product.add_line<E>(self, edit output: Output, write: fn(Str) fails E) {
  spec a = value(@a.limbs)
  spec b = value(@b.limbs)
  claim if succeeds {
    output.contents()
      == (old output).contents()
        + hex_text(a)
        + " * "
        + hex_text(b)
        + " = "
        + hex_text(a * b)
        + "\n"
  }

  digits.add_hex(edit output, @a, write)
  output.add(" * ")
  digits.add_hex(edit output, @b, write)
  output.add(" = ")
  digits.add_hex(edit output, @result, write)
  output.add("\n")
}

// Returns the word, which is empty if there's none, and what follows it. On long words this is much
// faster than `words`.
fn first_word(text: [u8]) -> ([u8], [u8]) {
  rest = text[text.skip(0, spaces)..]
  end = rest.find_in_or_end(spaces)
  (rest[..end], rest[end..])
}
