// Unsigned integers of any size.
import ./karatsuba
import ./method { Method, all_methods }

// The lowest limb comes first, and zero has no limbs.
pub type Natural { pub readonly limbs: List<u64> }
  // No number has a leading zero limb.
  claim @limbs.is_empty() or @limbs[@limbs.size - 1] != 0

pub fn Natural.new(take limbs: List<u64>) -> Natural {
  while not limbs.is_empty() and limbs[limbs.size - 1] == 0 { limbs.truncate(limbs.size - 1) }
  Natural { limbs }
}

pub fn Natural.times(self, other: Natural, method: Method) -> Natural {
  claim result.limbs.size <= @limbs.size + other.limbs.size

  var product = List.filled(@limbs.size + other.limbs.size, u64(0))
  var scratch = List.filled(karatsuba.scratch_size(@limbs.size, other.limbs.size), u64(0))
  method.multiply(edit product, @limbs, other.limbs, edit scratch)
  Natural(product)
}

// A method whose product wasn't the same as schoolbook's.
pub data Disagreement { method: Method, a_size: Size, b_size: Size }

// Multiplies by every method, and fails unless they all give the same product.
pub fn checked_product(a: Natural, b: Natural, thresholds: [Int]) -> Natural {
  agreed_product(a, b, thresholds, method => a.times(b, method))
}

// This takes the multiplication as a parameter so that a test can supply a faulty one.
fn agreed_product(
  a: Natural,
  b: Natural,
  thresholds: [Int],
  product_by: fn(Method) -> Natural,
) -> Natural {
  expected = product_by(:schoolbook)
  for method in all_methods(thresholds) {
    if method != :schoolbook and product_by(method) != expected {
      fail Disagreement { method, a_size: a.limbs.size, b_size: b.limbs.size }
    }
  }

  expected
}
