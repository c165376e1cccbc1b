// The last step of Karatsuba's method, which adds the middle term to the two outer products.
//
// The product starts as four quarters q0 to q3, with a0 b0 in the first two and a1 b1 in the rest.
// The last may be short. If (a0 - a1)(b0 - b1) has the halves c0 and c1, then but for the carries,
//
//     q1 becomes (q1 + q2) + q0 - c0
//     q2 becomes (q1 + q2) + q3 - c1
//
// That's five sums, which one pass works out together, a block of limbs at a time.
part proofs/middle

import ./limbs { add_with_carry, subtract_with_borrow }
import ./positional {
  flipped_value, no_wrap, split_at, value, weight, weights_multiply, zeros_are_zero,
}

// What each of the five sums carries, or borrows, from one block to the next.
data Carries { shared: Bool = false, q0: Bool = false, q3: Bool = false, c0: Bool, c1: Bool }

// `cross` is |(a0 - a1)(b0 - b1)|. A block has to fit in registers, so it has at most 6 limbs.
pub inline fn add<block>(edit product: [u64], cross: [u64], half: Size, is_negative: Bool) {
  require cross.size == 2 * half, 3 * half <= product.size <= 4 * half
  spec total = value(old product) + term(old product, cross, half, is_negative) * weight(half)
  claim (value(product) - total) % weight(product.size) == 0
  claim if 0 <= total < weight(product.size) { value(product) == total }

  // The sign is a coin toss, so a branch on it would be slow. To add a limb in place of subtracting
  // it, its bits are flipped, and its sum starts with a borrow.
  sign = u64(0) -% u64(is_negative)
  var carries = Carries { c0: is_negative, c1: is_negative }
  spec goal = quarters(product, cross, half, 0, sign, carries)
  proof at_start(product, cross, half, is_negative, sign, carries)
  for i in 0..half / block {
    invariant quarters(product, cross, half, i * block, sign, carries) == goal

    add_block<block>(edit product, cross, half, i * block, sign, edit carries)
  }

  left = half % block
  prove quarters(product, cross, half, half - left, sign, carries) == goal
  if left >= 4 {
    add_block<4>(edit product, cross, half, half - left, sign, edit carries)
  }

  if left % 4 >= 2 {
    add_block<2>(edit product, cross, half, half - left % 4, sign, edit carries)
  }

  prove quarters(product, cross, half, half - left % 2, sign, carries) == goal
  if left % 2 == 1 {
    add_block<1>(edit product, cross, half, half - 1, sign, edit carries)
  }

  prove quarters(product, cross, half, half, sign, carries) == goal
  proof at_end(product, cross, half, sign, carries)

  both = Int(carries.shared) + Int(is_negative)
  spec summed = product
  limbs.add_small(edit product[2 * half..], both + Int(carries.q0) - Int(carries.c0))
  spec between = product
  limbs.add_small(edit product[3 * half..], both + Int(carries.q3) - Int(carries.c1))
  proof {
    (low, high) = (carries.low(sign), carries.high(sign))

    // All that's missing is the two carries, and adding those may wrap around.
    prove total == value(summed) + low * weight(2 * half) + high * weight(3 * half)
    wraps_at_top(summed, between, 2 * half, low)
    wraps_at_top(between, product, 3 * half, high)
    lost = wraps(summed, between, 2 * half, low) + wraps(between, product, 3 * half, high)
    prove value(product) == total + lost * weight(product.size)
    multiple_divides(lost, weight(product.size))
    if 0 <= total < weight(product.size) { no_wrap(value(product), total, weight(product.size)) }
  }
}

// a0 b0 + a1 b1 - (a0 - a1)(b0 - b1), given the size and the sign of that last product.
pub spec fn term(product: [u64], cross: [u64], half: Int, is_negative: Bool) -> Int {
  opaque

  require 0 <= 2 * half <= product.size

  ends = value(product[..2 * half]) + value(product[2 * half..])
  if is_negative { ends + value(cross) } else { ends - value(cross) }
}

// Works out n limbs of each sum, from `at`.
inline fn add_block<n>(
  edit product: [u64],
  cross: [u64],
  half: Size,
  at: Size,
  sign: u64,
  edit carries: Carries,
) {
  require cross.size == 2 * half, 3 * half <= product.size <= 4 * half, at + n <= half
  proved require sign == 0 or sign == u64.max_value()
  claim quarters(product, cross, half, at + n, sign, carries)
    == quarters(old product, cross, half, at, sign, old carries)

  (q1, q2, q3) = (half + at, 2 * half + at, 3 * half + at)
  shared = plus(limbs.load<n>(product[q1..]), product[q2..], edit carries.shared)

  low = plus(shared, product[at..], edit carries.q0)
  set_minus(edit product[q1..], low, cross[at..], sign, edit carries.c0)
  spec between = product
  prove value(product[q1..q1 + n]) + carries.low(sign) * weight(n)
    == (old carries).low(sign) + low_terms(old product, cross, half, at, at + n, sign)
  spec top = (old product)[min(q3, product.size)..min(q3 + n, product.size)]

  high = if q3 + n <= product.size {
    prove product[q3..][..n] == top
    plus(shared, product[q3..], edit carries.q3)
  } else {
    var padded = [u64(0); n]
    for k in 0..n {
      padded[k] = if q3 + k < product.size { product[q3 + k] } else { 0 }
    }

    proof {
      prove padded[..top.size] == top
      split_at(padded, top.size)
      zeros_are_zero(padded[top.size..])
      prove value(padded) == value(top)
    }

    plus(shared, padded, edit carries.q3)
  }

  set_minus(edit product[q2..], high, cross[half + at..], sign, edit carries.c1)
  proof {
    prove product[q1..q1 + n] == between[q1..q1 + n]
    prove value(product[q2..q2 + n]) + carries.high(sign) * weight(n)
      == (old carries).high(sign) + high_terms(old product, cross, half, at, at + n, sign)
    one_more_block(old product, product, cross, half, at, at + n, sign, old carries, carries)
  }
}

inline fn plus<n>(a: [u64; n], b: [u64], edit carry: Bool) -> [u64; n] {
  require b.size >= n
  claim value(result) + Int(carry) * weight(n) == value(a) + value(b[..n]) + Int(old carry)

  var sum = [u64(0); n], flag = carry
  for k in 0..n {
    invariant value(sum[..k]) + Int(flag) * weight(k) == value(a[..k]) + value(b[..k]) + Int(carry)

    (sum[k], flag) = add_with_carry(a[k], b[k], flag)
  }

  carry = flag
  sum
}

// Sets the first n limbs of `difference` to a - (b ^ sign).
inline fn set_minus<n>(
  edit difference: [u64],
  a: [u64; n],
  b: [u64],
  sign: u64,
  edit borrow: Bool,
) {
  require difference.size >= n, b.size >= n
  proved require sign == 0 or sign == u64.max_value()
  claim value(difference[..n]) + (Int(sign != 0) - Int(borrow)) * weight(n)
    == value(a) + signed(b[..n], sign) + Int(sign != 0) - Int(old borrow)
  claim difference[n..] == (old difference)[n..]

  // Flipping bits clears the processor's carry flag, so all of that comes first.
  var flipped = [u64(0); n], flag = borrow
  for k in 0..n { flipped[k] = b[k] ^ sign }
  proof flipped_value(b[..n], flipped, sign)
  for k in 0..n {
    invariant value(difference[..k]) - Int(flag) * weight(k)
      == value(a[..k]) - value(flipped[..k]) - Int(borrow)

    (difference[k], flag) = subtract_with_borrow(a[k], flipped[k], flag)
  }

  borrow = flag
}
