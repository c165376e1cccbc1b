// Karatsuba multiplication, which hands operands below a threshold to the schoolbook method.
//
// With a = a0 + a1 W and b = b0 + b1 W, where W is the weight of the limb at which both are split,
//
//     a b = a0 b0 + (a0 b0 + a1 b1 - (a0 - a1)(b0 - b1)) W + a1 b1 W W
//
// so three products of half the size do the work of four. Unlike the sums in the textbook form, the
// differences never need an extra limb.
import ./limbs
import ./positional { product_fits, split_at, value, weight, weights_multiply }
import ./schoolbook

// A single limb can't be split, so this threshold recurses as far as possible.
pub const lowest_threshold = 2

// Whether operands are split, given the size of the shorter one.
pub fn recurses(size: Int, threshold: Int) -> Bool { size >= max(threshold, lowest_threshold) }

// The limbs of scratch space that are enough at any threshold. A level keeps two halves, and passes
// the rest down. The worst case is 3 limbs, whose larger half is 2.
pub fn scratch_size(a_size: Size, b_size: Size) -> Int { 4 * max(a_size, b_size) }

// Overwrites `product` with a * b.
pub fn multiply(edit product: [u64], a: [u64], b: [u64], threshold: Int, edit scratch: [u64]) {
  require product.size == a.size + b.size, scratch.size >= scratch_size(a.size, b.size)
  decreases (max(a.size, b.size), 1)
  claim value(product) == value(a) * value(b)
  claim never allocates
  claim never frees
  claim never panics except ["deep recursion"]
  claim terminates

  (long, short) = if a.size >= b.size { (a, b) } else { (b, a) }
  half = (long.size + 1) / 2
  if not recurses(short.size, threshold) {
    schoolbook.multiply(edit product, long, short)
  } else if short.size <= half {
    split_longer(edit product, long, short, half, threshold, edit scratch)
  } else {
    split_both(edit product, long, short, half, threshold, edit scratch)
  }
}

// For a `b` that's too short to have an upper half: a b = a0 b + a1 b W.
fn split_longer(
  edit product: [u64],
  a: [u64],
  b: [u64],
  half: Size,
  threshold: Int,
  edit scratch: [u64],
) {
  require product.size == a.size + b.size, b.size <= half < a.size <= 2 * half
  require scratch.size >= 6 * half
  decreases (a.size, 0)
  claim value(product) == value(a) * value(b)

  // The two products overlap by the size of b, so that much of the first is set aside.
  overlap = b.size
  multiply(edit product[..half + overlap], a[..half], b, threshold, edit scratch)
  proof split_at(product[..half + overlap], half)
  scratch[..overlap].copy_from(product[half..half + overlap])
  multiply(edit product[half..], a[half..], b, threshold, edit scratch[overlap..])
  _carry = limbs.add(edit product[half..], scratch[..overlap])
  proof {
    split_at(a, half)
    split_at(product, half)
    weights_multiply(half, product.size - half)
    product_fits(a, b)
    prove value(product) + _carry * weight(product.size) == value(a) * value(b)
  }
}

fn split_both(
  edit product: [u64],
  a: [u64],
  b: [u64],
  half: Size,
  threshold: Int,
  edit scratch: [u64],
) {
  require product.size == a.size + b.size, half < b.size <= a.size <= 2 * half
  require product.size >= 3 * half, scratch.size >= 6 * half
  decreases (a.size, 0)
  claim value(product) == value(a) * value(b)

  // The differences are kept in `product`, which isn't needed until they've been multiplied.
  whole = 2 * half
  is_a_negative = limbs.set_distance(edit product[..half], a[..half], a[half..])
  is_b_negative = limbs.set_distance(edit product[half..whole], b[..half], b[half..])
  spec cross = value(product[..half]) * value(product[half..whole])
  multiply(
    edit scratch[..whole],
    product[..half],
    product[half..whole],
    threshold,
    edit scratch[whole..],
  )

  multiply(edit product[..whole], a[..half], b[..half], threshold, edit scratch[whole..])
  multiply(edit product[whole..], a[half..], b[half..], threshold, edit scratch[whole..])

  proof {
    (a0, a1) = (value(a[..half]), value(a[half..]))
    (b0, b1) = (value(b[..half]), value(b[half..]))
    split_at(a, half)
    split_at(b, half)
    weights_multiply(half, half)
    product_fits(a, b)
    term = middle_term(product, scratch[..whole], half, is_a_negative != is_b_negative)
    prove value(scratch[..whole]) == cross
    prove value(product[..whole]) == a0 * b0 and value(product[whole..]) == a1 * b1
    prove term == a0 * b1 + a1 * b0
    prove value(product) + term * weight(half) == value(a) * value(b)
  }

  add_middle(edit product, edit scratch[..whole], half, is_a_negative != is_b_negative)
}

// `product` holds a0 b0 followed by a1 b1, and `middle` starts as |(a0 - a1)(b0 - b1)|. This turns
// it into the middle term, and adds that to the product.
inline fn add_middle(edit product: [u64], edit middle: [u64], half: Size, is_negative: Bool) {
  require middle.size == 2 * half, 3 * half <= product.size <= 4 * half
  spec term = middle_term(old product, old middle, half, is_negative)
  proved require term >= 0, value(product) + term * weight(half) < weight(product.size)
  claim value(product) == value(old product) + term * weight(half)

  (low, high) = (product[..2 * half], product[2 * half..])
  var top = if is_negative {
    i128(limbs.add(edit middle, low))
  } else {
    -i128(limbs.subtract_from(low, edit middle))
  }

  top += limbs.add(edit middle, high)

  prove value(middle) + top * weight(2 * half) == term
  prove top >= 0

  // The whole product fits, so neither of these carries out of it.
  _first_carry = limbs.add(edit product[half..], middle)
  spec between = product
  _second_carry = limbs.add_limb(edit product[3 * half..], u64(top))
  proof {
    split_at(old product, half)
    split_at(between, half)
    weights_multiply(half, product.size - half)
    prove value(between) + _first_carry * weight(product.size)
      == value(old product) + value(middle) * weight(half)
    split_at(between, 3 * half)
    split_at(product, 3 * half)
    weights_multiply(3 * half, product.size - 3 * half)
    prove value(product) + _second_carry * weight(product.size)
      == value(between) + top * weight(3 * half)
    weights_multiply(half, 2 * half)
    prove value(product) + (_first_carry + _second_carry) * weight(product.size)
      == value(old product) + term * weight(half)
  }
}

// a0 b0 + a1 b1 - (a0 - a1)(b0 - b1), given the size and the sign of that last product.
spec fn middle_term(product: [u64], cross: [u64], half: Int, is_negative: Bool) -> Int {
  require 0 <= 2 * half <= product.size

  ends = value(product[..2 * half]) + value(product[2 * half..])
  if is_negative { ends + value(cross) } else { ends - value(cross) }
}
