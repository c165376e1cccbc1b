// Karatsuba's method down to single limbs, for operands so short that it can work in registers.
// Nothing here branches on the value of a limb.
import u128
import ./limbs { add_with_carry, load, subtract_with_borrow }
import ./positional { value }

pub const max_size = 4

// All ones for a negative number, and otherwise 0.
type Sign = u64

// Overwrites `product` with a * b.
pub fn multiply<n>(edit product: [u64], a: [u64], b: [u64]) {
  require 2 <= n <= max_size, a.size == n, b.size == n, product.size == 2 * n
  tested claim value(product) == value(a) * value(b)

  if n == 2 { store(edit product, times_2(load<2>(a), load<2>(b))) }
  if n == 3 { store(edit product, times_3(load<3>(a), load<3>(b))) }
  if n == 4 { store(edit product, times_4(load<4>(a), load<4>(b))) }
}

// Each size has a function of its own, since one that's inline can't call itself.
inline fn times_1(a: u64, b: u64) -> [u64; 2] {
  wide = u128.mul_wide(a, b)
  [wide.low, wide.high]
}

inline fn times_2(a: [u64; 2], b: [u64; 2]) -> [u64; 4] {
  (x, x_sign) = distance([a[0]], [a[1]])
  (y, y_sign) = distance([b[0]], [b[1]])
  cross = times_1(x[0], y[0])
  join<1, 2>(times_1(a[0], b[0]), times_1(a[1], b[1]), cross, x_sign ^ y_sign)
}

inline fn times_3(a: [u64; 3], b: [u64; 3]) -> [u64; 6] {
  (x, x_sign) = distance([a[0], a[1]], [a[2], 0])
  (y, y_sign) = distance([b[0], b[1]], [b[2], 0])
  cross = times_2(x, y)
  join<2, 2>(times_2([a[0], a[1]], [b[0], b[1]]), times_1(a[2], b[2]), cross, x_sign ^ y_sign)
}

inline fn times_4(a: [u64; 4], b: [u64; 4]) -> [u64; 8] {
  (x, x_sign) = distance([a[0], a[1]], [a[2], a[3]])
  (y, y_sign) = distance([b[0], b[1]], [b[2], b[3]])
  cross = times_2(x, y)
  low = times_2([a[0], a[1]], [b[0], b[1]])
  join<2, 4>(low, times_2([a[2], a[3]], [b[2], b[3]]), cross, x_sign ^ y_sign)
}

// Returns |a - b|, and the sign of a - b.
inline fn distance<n>(a: [u64; n], b: [u64; n]) -> ([u64; n], Sign) {
  var difference = [u64(0); n], borrow = false
  for i in 0..n {
    (difference[i], borrow) = subtract_with_borrow(a[i], b[i], borrow)
  }

  sign = u64(0) -% u64(borrow)
  for i in 0..n { difference[i] ^= sign }
  borrow = false
  for i in 0..n {
    (difference[i], borrow) = subtract_with_borrow(difference[i], sign, borrow)
  }

  (difference, sign)
}

// Returns (low + high W)(1 + W) - cross W, where W is the weight of limb `half`, and `cross` has
// the given sign. That's the whole product, so any carry out of its top limb cancels.
inline fn join<half, high_size>(
  low: [u64; 2 * half],
  high: [u64; high_size],
  cross: [u64; 2 * half],
  sign: Sign,
) -> [u64; 2 * half + high_size] {
  // The limbs of low + high W, from `half` up.
  var upper = [u64(0); 2 * half], carry = false
  for i in 0..2 * half {
    (upper[i], carry) = add_with_carry(limb(high, i, 0), limb(low, half + i, 0), carry)
  }

  var sum = [u64(0); 2 * half + high_size]
  for i in 0..half { sum[i] = low[i] }
  carry = false
  for i in 0..half + high_size {
    shifted = if i < half { low[i] } else { upper[i - half] }
    (sum[half + i], carry) = add_with_carry(shifted, limb(upper, i, 0), carry)
  }

  var flipped = cross, borrow = sign != 0
  for i in 0..2 * half { flipped[i] ^= sign }
  for i in 0..half + high_size {
    (sum[half + i], borrow) = subtract_with_borrow(sum[half + i], limb(flipped, i, sign), borrow)
  }

  sum
}

// A limb of a number that goes on with `padding`.
inline fn limb<n>(number: [u64; n], at: Size, padding: u64) -> u64 {
  if at < n { number[at] } else { padding }
}

inline fn store<n>(edit to: [u64], number: [u64; n]) {
  require to.size == n

  for i in 0..n { to[i] = number[i] }
}
