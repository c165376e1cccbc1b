// Unsigned integers of any size.
import ./karatsuba
import ./method { Method, all_methods }
import ./positional { same_value_same_limbs, value, weight_grows }

// The lowest limb comes first, and zero has no limbs.
pub type Natural { pub readonly limbs: List<u64> }
  // No number has a leading zero limb.
  claim @limbs.is_empty() or @limbs[@limbs.size - 1] != 0

pub fn Natural.new(take limbs: List<u64>) -> Natural {
  claim value(result.limbs) == value(old limbs) and result.limbs.size <= (old limbs).size
  claim if (old limbs).last() is not some(0) { result.limbs == old limbs }

  while not limbs.is_empty() and limbs[limbs.size - 1] == 0 { limbs.truncate(limbs.size - 1) }

  Natural { limbs }
}

pub fn Natural.times(self, other: Natural, method: Method) -> Natural {
  claim value(result.limbs) == value(@limbs) * value(other.limbs)
  claim result.limbs.size <= @limbs.size + other.limbs.size

  var product = List.filled(@limbs.size + other.limbs.size, u64(0))
  var scratch = List.filled(karatsuba.scratch_size(@limbs.size, other.limbs.size), u64(0))
  method.multiply(edit product, @limbs, other.limbs, edit scratch)
  Natural(product)
}

// Any two methods give the same limbs, whatever their thresholds.
pub proof fn methods_agree(a: Natural, b: Natural, first: Method, second: Method) {
  claim a.times(b, first) == a.times(b, second)

  equal_by_value(a.times(b, first), a.times(b, second))
}

// A number has only one list of limbs, so methods that are exact give the same one.
pub proof fn equal_by_value(x: Natural, y: Natural) {
  require value(x.limbs) == value(y.limbs)
  claim x == y

  if x.limbs.size < y.limbs.size { longer_is_larger(y, x) }
  if y.limbs.size < x.limbs.size { longer_is_larger(x, y) }
  same_value_same_limbs(x.limbs, y.limbs)
}

proof fn longer_is_larger(long: Natural, short: Natural) {
  require long.limbs.size > short.limbs.size
  claim value(long.limbs) > value(short.limbs)

  weight_grows(short.limbs.size, long.limbs.size - 1)
}

// A method whose product wasn't the same as schoolbook's.
pub data Disagreement { method: Method, a_size: Size, b_size: Size }

// Multiplies by every method, and fails unless they all give the same product.
pub fn checked_product(a: Natural, b: Natural, thresholds: [Int]) -> Natural {
  // The methods do agree, so only a fault of the compiler or the machine can make this fail.
  claim never fails
  claim if succeeds { value(result.limbs) == value(a.limbs) * value(b.limbs) }
  claim if succeeds { result.limbs.size <= a.limbs.size + b.limbs.size }

  var scratch = List.filled(karatsuba.scratch_size(a.limbs.size, b.limbs.size), u64(0))
  agreed_product(a, b, thresholds, (method, edit product) => {
    method.multiply(edit product, a.limbs, b.limbs, edit scratch)
  })
}

// This takes the multiplication as a parameter so that a test can supply a faulty one.
fn agreed_product(
  a: Natural,
  b: Natural,
  thresholds: [Int],
  multiply: fn(Method, edit [u64]),
) -> Natural {
  size = a.limbs.size + b.limbs.size
  var expected = List.filled(size, u64(0)), product = List.filled(size, u64(0))
  multiply(:schoolbook, edit expected)
  for method in all_methods(thresholds) {
    if method == :schoolbook { continue }

    // A method that skipped a limb mustn't pass on the strength of the one before it.
    product.fill(0)
    multiply(method, edit product)
    proof if value(product) == value(expected) { same_value_same_limbs(product, expected) }
    if product != expected {
      fail Disagreement { method, a_size: a.limbs.size, b_size: b.limbs.size }
    }
  }

  Natural(expected)
}
