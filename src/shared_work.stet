// Checks one long product on every core.
import parallel
import ./limbs
import ./method { Method, all_methods }
import ./natural { Disagreement, Natural }
import ./positional { value }
import ./schoolbook

// Schoolbook takes the longest by far, so its rows are shared out in this many parts.
const schoolbook_parts = 8

// Does what natural.checked_product does.
pub fn checked_product(a: Natural, b: Natural, thresholds: [Int]) -> Natural {
  tested claim if succeeds { value(result.limbs) == value(a.limbs) * value(b.limbs) }
  claim if succeeds { result.limbs.size <= a.limbs.size + b.limbs.size }

  agreed_product(a, b, thresholds, method => a.times(b, method))
}

// This takes the multiplication as a parameter so that a test can supply a faulty one.
fn agreed_product(
  a: Natural,
  b: Natural,
  thresholds: [Int],
  product_by: pure fn(Method) -> Natural,
) -> Natural {
  expected = schoolbook_product(a.limbs, b.limbs)
  rivals = all_methods(thresholds).filter(method => method != :schoolbook)
  if parallel.map(rivals, method => product_by(method) == expected).find(false) is some(at) {
    fail Disagreement { method: rivals[at], a_size: a.limbs.size, b_size: b.limbs.size }
  }

  expected
}

fn schoolbook_product(a: [u64], b: [u64]) -> Natural {
  (long, short) = if a.size >= b.size { (a, b) } else { (b, a) }
  part_size = long.size / schoolbook_parts + 1
  parts = parallel.map(long.chunks(part_size).list(), part => {
    var product = List.filled(part.size + short.size, u64(0))
    schoolbook.multiply(edit product, part, short)
    product
  })

  var sum = List.filled(a.size + b.size, u64(0))
  for i, part in parts { _ = limbs.add(edit sum[i * part_size..], part) }
  Natural(sum)
}
