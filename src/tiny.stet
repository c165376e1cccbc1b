// Karatsuba's method down to single limbs, for operands so short that it can work in registers.
// Nothing here branches on the value of a limb.
part proofs/tiny

import u128
import ./limbs { add_with_carry, load, subtract_with_borrow }
import ./positional {
  flipped_value, product_fits, split_at, three_products, value, weight, weight_grows,
  weights_multiply,
}

pub const max_size = 4

// All ones for a negative number, and otherwise 0.
type Sign = u64

// Overwrites `product` with a * b.
pub fn multiply<n>(edit product: [u64], a: [u64], b: [u64]) {
  require 2 <= n <= max_size, a.size == n, b.size == n, product.size == 2 * n
  claim value(product) == value(a) * value(b)

  // It does split down to single limbs, where schoolbook would take n * n products.
  claim times_1.calls.size == single_products(n)

  if n == 2 { store(edit product, times_2(load<2>(a), load<2>(b))) }
  if n == 3 { store(edit product, times_3(load<3>(a), load<3>(b))) }
  if n == 4 { store(edit product, times_4(load<4>(a), load<4>(b))) }
}

// A split makes two products of the larger half, and one of the smaller.
spec fn single_products(size: Int) -> Int {
  decreases size

  if size <= 1 {
    1
  } else {
    2 * single_products((size + 1) / 2) + single_products(size / 2)
  }
}

// Each size has a function of its own, since one that's inline can't call itself.
inline fn times_1(a: u64, b: u64) -> [u64; 2] {
  claim value(result) == a * b

  wide = u128.mul_wide(a, b)
  [wide.low, wide.high]
}

inline fn times_2(a: [u64; 2], b: [u64; 2]) -> [u64; 4] {
  claim value(result) == value(a) * value(b)

  (x, x_sign) = distance([a[0]], [a[1]])
  (y, y_sign) = distance([b[0]], [b[1]])
  cross = times_1(x[0], y[0])
  prove value(x) == x[0], value(y) == y[0]
  prove value([a[0]]) == a[0] == value(a[..1]), value([b[0]]) == b[0] == value(b[..1])
  prove value([a[1]]) == a[1] == value(a[1..]), value([b[1]]) == b[1] == value(b[1..])
  proof halves_join(a, b, 1, value(x), x_sign, value(y), y_sign)
  join<1, 2>(times_1(a[0], b[0]), times_1(a[1], b[1]), cross, x_sign ^ y_sign)
}

inline fn times_3(a: [u64; 3], b: [u64; 3]) -> [u64; 6] {
  claim value(result) == value(a) * value(b)

  (x, x_sign) = distance([a[0], a[1]], [a[2], 0])
  (y, y_sign) = distance([b[0], b[1]], [b[2], 0])
  cross = times_2(x, y)
  prove [a[0], a[1]] == a[..2], [b[0], b[1]] == b[..2]
  prove value([a[2], 0]) == a[2] == value(a[2..]), value([b[2], 0]) == b[2] == value(b[2..])
  proof halves_join(a, b, 2, value(x), x_sign, value(y), y_sign)
  join<2, 2>(times_2([a[0], a[1]], [b[0], b[1]]), times_1(a[2], b[2]), cross, x_sign ^ y_sign)
}

inline fn times_4(a: [u64; 4], b: [u64; 4]) -> [u64; 8] {
  claim value(result) == value(a) * value(b)

  (x, x_sign) = distance([a[0], a[1]], [a[2], a[3]])
  (y, y_sign) = distance([b[0], b[1]], [b[2], b[3]])
  cross = times_2(x, y)
  low = times_2([a[0], a[1]], [b[0], b[1]])
  prove [a[0], a[1]] == a[..2], [b[0], b[1]] == b[..2]
  prove [a[2], a[3]] == a[2..], [b[2], b[3]] == b[2..]
  proof halves_join(a, b, 2, value(x), x_sign, value(y), y_sign)
  join<2, 4>(low, times_2([a[2], a[3]], [b[2], b[3]]), cross, x_sign ^ y_sign)
}

// Returns |a - b|, and the sign of a - b.
inline fn distance<n>(a: [u64; n], b: [u64; n]) -> ([u64; n], Sign) {
  claim is_sign(result.1), signed(value(result.0), result.1) == value(a) - value(b)

  var difference = [u64(0); n], borrow = false
  for i in 0..n {
    invariant value(difference[..i]) - Int(borrow) * weight(i) == value(a[..i]) - value(b[..i])

    (difference[i], borrow) = subtract_with_borrow(a[i], b[i], borrow)
  }

  sign = u64(0) -% u64(borrow)
  spec wrapped = difference
  for i in 0..n { difference[i] ^= sign }
  spec flipped = difference
  proof flipped_value(wrapped, flipped, sign)
  borrow = false
  for i in 0..n {
    invariant value(difference[..i]) - Int(borrow) * weight(i)
      == value(flipped[..i]) - lowest([], i, sign)

    (difference[i], borrow) = subtract_with_borrow(difference[i], sign, borrow)
  }

  (difference, sign)
}

// Returns (low + high W)(1 + W) - cross W, where W is the weight of limb `half`, and `cross` has
// the given sign. That's the whole product, so any carry out of its top limb cancels.
inline fn join<half, high_size>(
  low: [u64; 2 * half],
  high: [u64; high_size],
  cross: [u64; 2 * half],
  sign: Sign,
) -> [u64; 2 * half + high_size] {
  spec total = joined(value(low), value(high), signed(value(cross), sign), half)
  proved require is_sign(sign), value(high) + weight(half) <= weight(2 * half)
  claim if 0 <= total < weight(2 * half + high_size) { value(result) == total }

  // The limbs of low + high W, from `half` up.
  var upper = [u64(0); 2 * half], carry = false
  for i in 0..2 * half {
    invariant value(upper[..i]) + Int(carry) * weight(i)
      == lowest(high, i, 0) + lowest(low[half..], i, 0)

    proof {
      one_more_padded(high, i, 0)
      one_more_padded(low[half..], i, 0)
    }

    (upper[i], carry) = add_with_carry(limb(high, i, 0), limb(low, half + i, 0), carry)
  }

  prove value(upper) == value(high) + value(low[half..])
  spec whole = low[..half] + upper
  var sum = [u64(0); 2 * half + high_size]
  for i in 0..half { sum[i] = low[i] }
  carry = false
  for i in 0..half + high_size {
    invariant value(sum[half..half + i]) + Int(carry) * weight(i)
      == value(whole[..i]) + lowest(upper, i, 0)

    spec before = sum
    spec carried = carry
    shifted = if i < half { low[i] } else { upper[i - half] }
    (sum[half + i], carry) = add_with_carry(shifted, limb(upper, i, 0), carry)
    proof {
      one_more_sum(before, sum, half, i, whole[i], limb_of(upper, i, 0), Int(carried), Int(carry))
      one_more_padded(upper, i, 0)
    }
  }

  var flipped = cross, borrow = sign != 0
  for i in 0..2 * half { flipped[i] ^= sign }
  proof flipped_value(cross, flipped, sign)
  spec added = sum[half..]
  for i in 0..half + high_size {
    invariant value(sum[half..half + i]) - Int(borrow) * weight(i)
      == value(added[..i]) - lowest(flipped, i, sign) - Int(sign != 0)

    spec before = sum
    spec borrowed = borrow
    (sum[half + i], borrow) = subtract_with_borrow(sum[half + i], limb(flipped, i, sign), borrow)
    proof {
      one_more_sum(
        before,
        sum,
        half,
        i,
        added[i],
        -limb_of(flipped, i, sign),
        -Int(borrowed),
        -Int(borrow),
      )
      one_more_padded(flipped, i, sign)
    }
  }

  proof {
    top = half + high_size
    lost = value(whole[top..]) + Int(carry) - Int(borrow) + Int(sign != 0)
    prove lowest(upper, top, 0) == value(upper)
    prove lowest(flipped, top, sign) + Int(sign != 0)
      == signed(value(cross), sign) + Int(sign != 0) * weight(top)
    prove value(added) + Int(carry) * weight(top) == value(whole[..top]) + value(upper)
    prove value(sum[half..]) - Int(borrow) * weight(top)
      == value(added) - lowest(flipped, top, sign) - Int(sign != 0)
    split_at(whole, top)
    sum_is_joined(sum, low, value(high), upper, signed(value(cross), sign), half, lost)
  }

  sum
}

// A limb of a number that goes on with `padding`.
inline fn limb<n>(number: [u64; n], at: Size, padding: u64) -> u64 {
  claim result == limb_of(number, at, padding)

  if at < n { number[at] } else { padding }
}

inline fn store<n>(edit to: [u64], number: [u64; n]) {
  require to.size == n
  claim to == number

  for i in 0..n { to[i] = number[i] }
}
