// Checks one long product on every core.
import parallel
import ./limbs
import ./method { Method, all_methods }
import ./natural { Disagreement, Natural }
import ./positional { product_fits, split_at, value, weight_grows, zeros_are_zero }
import ./schoolbook

// Schoolbook takes the longest by far, so its rows are shared out in this many parts.
const schoolbook_parts = 8

// Does what natural.checked_product does.
pub fn checked_product(a: Natural, b: Natural, thresholds: [Int]) -> Natural {
  claim never fails
  claim if succeeds { value(result.limbs) == value(a.limbs) * value(b.limbs) }
  claim if succeeds { result.limbs.size <= a.limbs.size + b.limbs.size }

  agreed_product(a, b, thresholds, method => a.times(b, method))
}

// This takes the multiplication as a parameter so that a test can supply a faulty one.
fn agreed_product(
  a: Natural,
  b: Natural,
  thresholds: [Int],
  product_by: pure fn(Method) -> Natural,
) -> Natural {
  claim if succeeds { value(result.limbs) == value(a.limbs) * value(b.limbs) }

  expected = schoolbook_product(a.limbs, b.limbs)
  rivals = all_methods(thresholds).filter(method => method != :schoolbook)
  if parallel.map(rivals, method => product_by(method) == expected).find(false) is some(at) {
    prove value(product_by(rivals[at]).limbs) != value(expected.limbs) by {
      if value(product_by(rivals[at]).limbs) == value(expected.limbs) {
        natural.equal_by_value(product_by(rivals[at]), expected)
      }
    }

    fail Disagreement { method: rivals[at], a_size: a.limbs.size, b_size: b.limbs.size }
  }

  expected
}

fn schoolbook_product(a: [u64], b: [u64]) -> Natural {
  claim value(result.limbs) == value(a) * value(b), result.limbs.size <= a.size + b.size

  (long, short) = if a.size >= b.size { (a, b) } else { (b, a) }
  part_size = long.size / schoolbook_parts + 1
  chunks = long.chunks(part_size).list()
  prove chunks.size == long.size.ceil_div(part_size)
  prove every i in 0..chunks.size {
    i * part_size < long.size
      and chunks[i] == long[i * part_size..min((i + 1) * part_size, long.size)]
  }

  parts = parallel.map(chunks, part => part_product(part, short))

  var sum = List.filled(a.size + b.size, u64(0))
  proof zeros_are_zero(sum)
  for i, part in parts {
    invariant value(sum) == value(long[..min(i * part_size, long.size)]) * value(short)

    spec start = i * part_size
    spec end = min(start + part_size, long.size)
    proof {
      split_at(long[..end], start)
      product_fits(long[..end], short)
      weight_grows(end + short.size, sum.size)
    }

    prove value(part) == value(long[start..end]) * value(short)
    limbs.add_at(edit sum, i * part_size, part)
  }

  Natural(sum)
}

fn part_product(part: [u64], short: [u64]) -> List<u64> {
  claim value(result) == value(part) * value(short), result.size == part.size + short.size

  var product = List.filled(part.size + short.size, u64(0))
  schoolbook.multiply(edit product, part, short)
  product
}
