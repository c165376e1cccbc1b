// Karatsuba multiplication, which hands operands below a threshold to the schoolbook method.
//
// With a = a0 + a1 W and b = b0 + b1 W, where W is the weight of the limb at which both are split,
//
//     a b = a0 b0 + (a0 b0 + a1 b1 - (a0 - a1)(b0 - b1)) W + a1 b1 W W
//
// so three products of half the size do the work of four. Unlike the sums in the textbook form, the
// differences never need an extra limb.
import ./limbs
import ./middle
import ./positional { product_fits, split_at, three_products, value, weight, weights_multiply }
import ./schoolbook
import ./tiny

// A single limb can't be split, so this threshold recurses as far as possible.
pub const lowest_threshold = 2

// Operands of equal size, up to this one, have code for just their size, which needs no loops.
const max_fixed_size = 32

// Whether operands are split, given the size of the shorter one.
pub fn recurses(size: Int, threshold: Int) -> Bool { size >= max(threshold, lowest_threshold) }

// The limbs of scratch space that are enough at any threshold. A level keeps two halves, and passes
// the rest down. That comes to twice the size, plus what's lost by rounding each half up. The worst
// case is 3 limbs, whose larger half is 2.
pub fn scratch_size(a_size: Size, b_size: Size) -> Int {
  size = max(a_size, b_size)
  min(4 * size, 2 * size + size / 8 + 128)
}

// Overwrites `product` with a * b.
pub fn multiply(edit product: [u64], a: [u64], b: [u64], threshold: Int, edit scratch: [u64]) {
  require product.size == a.size + b.size, scratch.size >= scratch_size(a.size, b.size)
  decreases (max(a.size, b.size), 1)
  claim value(product) == value(a) * value(b)

  // At every level, operands are split just where `recurses` says, which is what the report asks.
  // The tiny products split down to single limbs, so they need a threshold that does.
  claim before multiply(threshold: used) { used == threshold }
  claim before schoolbook.multiply(_, x, y) { not recurses(min(x.size, y.size), threshold) }
  claim before schoolbook.multiply_fixed(_, x, y) { not recurses(min(x.size, y.size), threshold) }
  claim before split_longer(_, x, y) { recurses(min(x.size, y.size), threshold) }
  claim before split_both(_, x, y) { recurses(min(x.size, y.size), threshold) }
  claim before split_both_fixed(_, x, y) { recurses(min(x.size, y.size), threshold) }
  claim before tiny.multiply(_, _, _) { recurses(2, threshold) }

  claim never allocates
  claim never frees
  claim never panics except ["deep recursion"]
  claim terminates

  (long, short) = if a.size >= b.size { (a, b) } else { (b, a) }
  half = (long.size + 1) / 2
  if not recurses(short.size, threshold) {
    schoolbook.multiply(edit product, long, short)
  } else if short.size == long.size <= max_fixed_size {
    split_by_size<2, max_fixed_size>(edit product, long, short, threshold, edit scratch)
  } else if short.size <= half {
    split_longer(edit product, long, short, half, threshold, edit scratch)
  } else {
    split_both(edit product, long, short, half, threshold, edit scratch)
  }
}

// For a `b` that's too short to have an upper half: a b = a0 b + a1 b W.
fn split_longer(
  edit product: [u64],
  a: [u64],
  b: [u64],
  half: Size,
  threshold: Int,
  edit scratch: [u64],
) {
  require product.size == a.size + b.size, b.size <= half < a.size <= 2 * half
  require scratch.size >= 2 * half + scratch_size(half, half)
  decreases (a.size, 0)
  claim value(product) == value(a) * value(b)

  // The two products overlap by the size of b, so that much of the first is set aside.
  overlap = b.size
  multiply(edit product[..half + overlap], a[..half], b, threshold, edit scratch)
  proof split_at(product[..half + overlap], half)
  scratch[..overlap].copy_from(product[half..half + overlap])
  multiply(edit product[half..], a[half..], b, threshold, edit scratch[overlap..])

  // The whole product fits, so nothing is carried out of it.
  _carry = limbs.add(edit product[half..], scratch[..overlap])
  proof {
    split_at(a, half)
    split_at(product, half)
    weights_multiply(half, product.size - half)
    product_fits(a, b)
    prove value(product) + _carry * weight(product.size) == value(a) * value(b)
  }
}

fn split_both(
  edit product: [u64],
  a: [u64],
  b: [u64],
  half: Size,
  threshold: Int,
  edit scratch: [u64],
) {
  require product.size == a.size + b.size, half < b.size <= a.size <= 2 * half
  require product.size >= 3 * half, scratch.size >= 2 * half + scratch_size(half, half)
  decreases (a.size, 0)
  claim value(product) == value(a) * value(b)

  // The differences are kept in `product`, which isn't needed until they've been multiplied.
  whole = 2 * half
  is_negative = set_distances(edit product[..whole], a, b, half)
  multiply(
    edit scratch[..whole],
    product[..half],
    product[half..whole],
    threshold,
    edit scratch[whole..],
  )
  multiply(edit product[..whole], a[..half], b[..half], threshold, edit scratch[whole..])
  multiply(edit product[whole..], a[half..], b[half..], threshold, edit scratch[whole..])
  proof middle_completes(product, scratch[..whole], a, b, half, is_negative)

  // The block only affects speed. Here `half` is known only at run time, and blocks of 6 are no
  // faster than blocks of 4, which leave fewer cases for the limbs that remain.
  middle.add<4>(edit product, scratch[..whole], half, is_negative)
}

// Writes |a0 - a1| and then |b0 - b1|, and returns whether their signs differ.
inline fn set_distances(edit distances: [u64], a: [u64], b: [u64], half: Size) -> Bool {
  require distances.size == 2 * half, half < a.size <= 2 * half, half < b.size <= 2 * half
  claim is_cross(value(distances[..half]) * value(distances[half..]), result, a, b, half)

  limbs.set_distance(edit distances[..half], a) != limbs.set_distance(edit distances[half..], b)
}

// Whether (a0 - a1)(b0 - b1) has this size and sign.
spec fn is_cross(size: Int, is_negative: Bool, a: [u64], b: [u64], half: Int) -> Bool {
  require 0 <= half <= min(a.size, b.size)

  (if is_negative { -size } else { size })
    == (value(a[..half]) - value(a[half..])) * (value(b[..half]) - value(b[half..]))
}

// With the three smaller products in place, all that's missing is the middle term.
proof fn middle_completes(
  product: [u64],
  cross: [u64],
  a: [u64],
  b: [u64],
  half: Int,
  is_negative: Bool,
) {
  require 0 <= half <= min(a.size, b.size), product.size == a.size + b.size
  require value(product[..2 * half]) == value(a[..half]) * value(b[..half])
  require value(product[2 * half..]) == value(a[half..]) * value(b[half..])
  require is_cross(value(cross), is_negative, a, b, half)
  claim value(product) + middle.term(product, cross, half, is_negative) * weight(half)
    == value(a) * value(b)
  claim 0 <= value(a) * value(b) < weight(product.size)

  split_at(product, 2 * half)
  three_products(a, b, half)
  product_fits(a, b)
}

// Finds the code for the operands' size, which is from `low` to `high`, by a binary search.
fn split_by_size<low, high>(
  edit product: [u64],
  a: [u64],
  b: [u64],
  threshold: Int,
  edit scratch: [u64],
) {
  require low <= a.size <= high, b.size == a.size
  require product.size == 2 * a.size, scratch.size >= 4 * a.size
  claim value(product) == value(a) * value(b)

  if low == high {
    split_fixed<low>(edit product, a, b, threshold, edit scratch)
  } else if a.size <= (low + high) / 2 {
    split_by_size<low, (low + high) / 2>(edit product, a, b, threshold, edit scratch)
  } else {
    split_by_size<(low + high) / 2 + 1, high>(edit product, a, b, threshold, edit scratch)
  }
}

// `multiply`, for operands of n limbs each.
inline fn multiply_fixed<n>(
  edit product: [u64],
  a: [u64],
  b: [u64],
  threshold: Int,
  edit scratch: [u64],
) {
  require a.size == n, b.size == n, product.size == 2 * n, scratch.size >= 4 * n
  claim value(product) == value(a) * value(b)

  if n == 1 {
    schoolbook.multiply_fixed<1>(edit product, a, b)
  } else if recurses(n, threshold) {
    split_fixed<n>(edit product, a, b, threshold, edit scratch)
  } else {
    schoolbook.multiply_fixed<n>(edit product, a, b)
  }
}

inline fn split_fixed<n>(
  edit product: [u64],
  a: [u64],
  b: [u64],
  threshold: Int,
  edit scratch: [u64],
) {
  require a.size == n, b.size == n, product.size == 2 * n, scratch.size >= 4 * n
  claim value(product) == value(a) * value(b)

  if n <= tiny.max_size {
    if recurses(lowest_threshold, threshold) {
      tiny.multiply<n>(edit product, a, b)
      return
    }
  }

  split_both_fixed<n, (n + 1) / 2>(edit product, a, b, threshold, edit scratch)
}

// `split_both`, for operands of n limbs each.
fn split_both_fixed<n, half>(
  edit product: [u64],
  a: [u64],
  b: [u64],
  threshold: Int,
  edit scratch: [u64],
) {
  require a.size == n, b.size == n, product.size == 2 * n, scratch.size >= 4 * n
  claim value(product) == value(a) * value(b)

  whole = 2 * half
  is_negative = set_distances(edit product[..whole], a[..n], b[..n], half)
  multiply_fixed<half>(
    edit scratch[..whole],
    product[..half],
    product[half..whole],
    threshold,
    edit scratch[whole..],
  )
  multiply_fixed<half>(
    edit product[..whole],
    a[..half],
    b[..half],
    threshold,
    edit scratch[whole..],
  )
  multiply_fixed<n - half>(
    edit product[whole..2 * n],
    a[half..n],
    b[half..n],
    threshold,
    edit scratch[whole..],
  )
  proof middle_completes(product[..2 * n], scratch[..whole], a, b, half, is_negative)

  // Here `half` is a constant, so up to 6 limbs, the most that fit in registers, go in one block.
  // Where `half` is 5, that's up to 5% faster than the blocks of 4 in `split_both`.
  middle.add<min(half, 6)>(edit product[..2 * n], scratch[..whole], half, is_negative)
}
