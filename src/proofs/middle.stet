// Why the five sums add the middle term.
part of middle

// What `cross` adds to the middle term.
spec fn signed(cross: [u64], sign: u64) -> Int {
  if sign == 0 { -value(cross) } else { value(cross) }
}

// All that's carried into the next block of q1, and of q2.
spec fn Carries.low(self, sign: u64) -> Int { Int(@shared) + Int(sign != 0) + Int(@q0) - Int(@c0) }
spec fn Carries.high(self, sign: u64) -> Int { Int(@shared) + Int(sign != 0) + Int(@q3) - Int(@c1) }

// q1 + q2 + q0 - c0, from limb `from` to limb `to` of each.
spec fn low_terms(product: [u64], cross: [u64], half: Int, from: Int, to: Int, sign: u64) -> Int {
  require 0 <= from <= to <= half, cross.size == 2 * half, product.size >= 3 * half

  value(product[half + from..half + to])
    + value(product[2 * half + from..2 * half + to])
    + value(product[from..to])
    + signed(cross[from..to], sign)
}

// The same for q1 + q2 + q3 - c1.
spec fn high_terms(product: [u64], cross: [u64], half: Int, from: Int, to: Int, sign: u64) -> Int {
  require 0 <= from <= to <= half, cross.size == 2 * half, product.size >= 3 * half

  value(product[half + from..half + to])
    + value(product[2 * half + from..2 * half + to])
    + value(product[min(3 * half + from, product.size)..min(3 * half + to, product.size)])
    + signed(cross[half + from..half + to], sign)
}

// What each quarter comes to in the end, with all that's carried out of it, when the sums have been
// worked out below limb `at`. No block changes that.
spec fn quarters(
  product: [u64],
  cross: [u64],
  half: Int,
  at: Int,
  sign: u64,
  carries: Carries,
) -> (Int, Int, Int, Int) {
  opaque

  require 0 <= at <= half, cross.size == 2 * half, product.size >= 3 * half

  low = carries.low(sign) + low_terms(product, cross, half, at, half, sign)
  high = carries.high(sign) + high_terms(product, cross, half, at, half, sign)
  (
    value(product[..half]),
    value(product[half..half + at]) + weight(at) * low,
    value(product[2 * half..2 * half + at]) + weight(at) * high,
    value(product[3 * half..]),
  )
}

// The number that four quarters make, even if they overflow into each other.
spec fn joined(parts: (Int, Int, Int, Int), half: Int) -> Int {
  parts.0 + parts.1 * weight(half) + parts.2 * weight(2 * half) + parts.3 * weight(3 * half)
}

proof fn split_range(limbs: [u64], from: Int, at: Int, to: Int) {
  require 0 <= from <= at <= to <= limbs.size
  claim value(limbs[from..to]) == value(limbs[from..at]) + weight(at - from) * value(limbs[at..to])

  split_at(limbs[from..to], at - from)
}

proof fn split_terms(product: [u64], cross: [u64], half: Int, at: Int, end: Int, sign: u64) {
  require 0 <= at <= end <= half, cross.size == 2 * half, 3 * half <= product.size <= 4 * half
  claim low_terms(product, cross, half, at, half, sign)
    == low_terms(product, cross, half, at, end, sign)
      + weight(end - at) * low_terms(product, cross, half, end, half, sign)
  claim high_terms(product, cross, half, at, half, sign)
    == high_terms(product, cross, half, at, end, sign)
      + weight(end - at) * high_terms(product, cross, half, end, half, sign)

  split_range(product, at, end, half)
  split_range(product, half + at, half + end, 2 * half)
  split_range(product, 2 * half + at, 2 * half + end, 3 * half)
  if 3 * half + end <= product.size {
    split_range(product, 3 * half + at, 3 * half + end, product.size)
  }

  split_range(cross, at, end, half)
  split_range(cross, half + at, half + end, 2 * half)
}

// A block that works out the limbs from `at` to `end` of both sums leaves `quarters` as it was.
proof fn one_more_block(
  before: [u64],
  product: [u64],
  cross: [u64],
  half: Int,
  at: Int,
  end: Int,
  sign: u64,
  carried_in: Carries,
  carries: Carries,
) {
  require 0 <= at <= end <= half, cross.size == 2 * half, 3 * half <= product.size <= 4 * half
  require before.size == product.size
  require every i in 0..product.size {
    half + at <= i < half + end or 2 * half + at <= i < 2 * half + end or product[i] == before[i]
  }

  require value(product[half + at..half + end]) + carries.low(sign) * weight(end - at)
    == carried_in.low(sign) + low_terms(before, cross, half, at, end, sign)
  require value(product[2 * half + at..2 * half + end]) + carries.high(sign) * weight(end - at)
    == carried_in.high(sign) + high_terms(before, cross, half, at, end, sign)
  claim quarters(product, cross, half, end, sign, carries)
    == quarters(before, cross, half, at, sign, carried_in)

  prove product[..half] == before[..half] and product[3 * half..] == before[3 * half..]
  prove product[2 * half..2 * half + at] == before[2 * half..2 * half + at]
  prove low_terms(product, cross, half, end, half, sign)
    == low_terms(before, cross, half, end, half, sign)
  prove high_terms(product, cross, half, end, half, sign)
    == high_terms(before, cross, half, end, half, sign)

  split_terms(before, cross, half, at, end, sign)
  split_range(product, half, half + at, half + end)
  split_range(product, 2 * half, 2 * half + at, 2 * half + end)
  weights_multiply(at, end - at)
  now = quarters(product, cross, half, end, sign, carries)
  was = quarters(before, cross, half, at, sign, carried_in)
  prove now.0 == was.0, now.3 == was.3
  prove now.1 == was.1 by {
    (block, rest) = (
      low_terms(before, cross, half, at, end, sign),
      low_terms(before, cross, half, end, half, sign),
    )
    prove weight(at) * value(product[half + at..half + end]) + weight(end) * carries.low(sign)
      == weight(at) * (carried_in.low(sign) + block)
    prove weight(at) * low_terms(before, cross, half, at, half, sign)
      == weight(at) * block + weight(end) * rest
  }

  prove now.2 == was.2 by {
    (block, rest) = (
      high_terms(before, cross, half, at, end, sign),
      high_terms(before, cross, half, end, half, sign),
    )
    prove weight(at) * value(product[2 * half + at..2 * half + end])
        + weight(end) * carries.high(sign)
      == weight(at) * (carried_in.high(sign) + block)
    prove weight(at) * high_terms(before, cross, half, at, half, sign)
      == weight(at) * block + weight(end) * rest
  }
}

proof fn in_quarters(product: [u64], half: Int) {
  require 0 <= 3 * half <= product.size
  claim value(product) == joined(
    (
      value(product[..half]),
      value(product[half..2 * half]),
      value(product[2 * half..3 * half]),
      value(product[3 * half..]),
    ),
    half,
  )

  split_at(product[..3 * half], 2 * half)
  split_at(product[..2 * half], half)
}

// Before the first block, the quarters come to the product with its middle term.
proof fn at_start(
  product: [u64],
  cross: [u64],
  half: Int,
  is_negative: Bool,
  sign: u64,
  carries: Carries,
) {
  require cross.size == 2 * half, 0 <= 3 * half <= product.size <= 4 * half
  require is_negative == (sign != 0), carries.low(sign) == 0, carries.high(sign) == 0
  claim joined(quarters(product, cross, half, 0, sign, carries), half)
    == value(product) + term(product, cross, half, is_negative) * weight(half)

  (q0, q1) = (value(product[..half]), value(product[half..2 * half]))
  (q2, q3) = (value(product[2 * half..3 * half]), value(product[3 * half..]))
  low = low_terms(product, cross, half, 0, half, sign)
  high = high_terms(product, cross, half, 0, half, sign)

  prove high == q1 + q2 + q3 + signed(cross[half..], sign)
  prove low + high * weight(half)
      == q1 + q2 * weight(half) + term(product, cross, half, is_negative) by {
    split_range(product, 0, half, 2 * half)
    split_range(product, 2 * half, 3 * half, product.size)
    split_at(cross, half)
  }

  in_quarters(product, half)
  weights_multiply(half, half)
}

// After the last, they come to what's stored, and the carries that are still to be added.
proof fn at_end(product: [u64], cross: [u64], half: Int, sign: u64, carries: Carries) {
  require cross.size == 2 * half, 0 <= 3 * half <= product.size <= 4 * half
  claim joined(quarters(product, cross, half, half, sign, carries), half)
    == value(product) + carries.low(sign) * weight(2 * half) + carries.high(sign) * weight(3 * half)

  in_quarters(product, half)
  weights_multiply(half, half)
  weights_multiply(half, 2 * half)
}

// How many times a number wrapped around when `amount` was added at limb `at`.
spec fn wraps(before: [u64], after: [u64], at: Int, amount: Int) -> Int {
  opaque

  require 0 <= at <= before.size == after.size

  (value(after[at..]) - value(before[at..]) - amount) / weight(after.size - at)
}

proof fn wraps_at_top(before: [u64], after: [u64], at: Int, amount: Int) {
  require 0 <= at <= before.size == after.size, after[..at] == before[..at]
  require (value(after[at..]) - value(before[at..]) - amount) % weight(after.size - at) == 0
  claim value(after)
    == value(before) + amount * weight(at) + wraps(before, after, at, amount) * weight(after.size)

  split_at(before, at)
  split_at(after, at)
  weights_multiply(at, after.size - at)
}

proof fn multiple_divides(times: Int, divisor: Int) {
  require divisor > 0
  claim (times * divisor) % divisor == 0
}
