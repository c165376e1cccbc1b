// What a slice of limbs means as a number. This is only for claims and their proofs.

// 2^(64 n), which is what a 1 in limb n is worth.
pub spec fn weight(n: Int) -> Int {
  claim result >= 1

  if n <= 0 { 1 } else { weight(n - 1) * (1 << 64) }
}

pub spec fn value(limbs: [u64]) -> Int {
  claim 0 <= result < weight(limbs.size)

  if limbs.size == 0 { return 0 }
  top = limbs.size - 1
  value(limbs[..top]) + limbs[top] * weight(top)
}

pub proof fn weights_multiply(m: Int, n: Int) {
  require m >= 0, n >= 0
  claim weight(m + n) == weight(m) * weight(n)

  if n > 0 { weights_multiply(m, n - 1) }
}

pub proof fn weight_grows(m: Int, n: Int) {
  require m <= n
  claim weight(m) <= weight(n)
}

pub proof fn one_more_limb(limbs: [u64], at: Int) {
  require 0 <= at < limbs.size
  claim value(limbs[..at + 1]) == value(limbs[..at]) + limbs[at] * weight(at)
  claim weight(at + 1) == weight(at) * (1 << 64)
}

pub proof fn split_at(limbs: [u64], at: Int) {
  require 0 <= at <= limbs.size
  claim value(limbs) == value(limbs[..at]) + weight(at) * value(limbs[at..])

  if at < limbs.size {
    top = limbs.size - 1
    split_at(limbs[..top], at)
    weights_multiply(at, top - at)
  }
}

pub proof fn zeros_are_zero(limbs: [u64]) {
  require every limb in limbs { limb == 0 }
  claim value(limbs) == 0
}

pub proof fn product_fits(a: [u64], b: [u64]) {
  claim value(a) * value(b) < weight(a.size + b.size)

  weights_multiply(a.size, b.size)
}

pub proof fn same_value_same_limbs(a: [u64], b: [u64]) {
  require a.size == b.size, value(a) == value(b)
  claim a == b

  if a.size > 0 {
    top = a.size - 1
    one_more_limb(a, top)
    same_value_same_limbs(a[..top], b[..top])
  }
}

// Flipping all of a number's bits takes it from the largest number of that size.
pub proof fn flipped_value(limbs: [u64], flipped: [u64], mask: u64) {
  require mask == 0 or mask == u64.max_value(), flipped.size == limbs.size
  require every i in 0..limbs.size { flipped[i] == limbs[i] ^ mask }
  claim value(flipped)
    == if mask == 0 { value(limbs) } else { weight(limbs.size) - 1 - value(limbs) }

  if limbs.size > 0 {
    top = limbs.size - 1
    flipped_value(limbs[..top], flipped[..top], mask)
    prove flipped[top] == if mask == 0 { limbs[top] } else { u64.max_value() - limbs[top] }
  }
}

// A number that wrapped around is still exact if the true one fits.
pub proof fn no_wrap(stored: Int, exact: Int, limit: Int) {
  require 0 <= stored < limit, 0 <= exact < limit, (stored - exact) % limit == 0
  claim stored == exact
}

// Karatsuba's identity, for operands that are split at limb `half`.
pub proof fn three_products(a: [u64], b: [u64], half: Int) {
  require 0 <= half <= min(a.size, b.size)

  spec low = value(a[..half]) * value(b[..half])
  spec high = value(a[half..]) * value(b[half..])
  spec cross = (value(a[..half]) - value(a[half..])) * (value(b[..half]) - value(b[half..]))
  claim value(a) * value(b) == low + (low + high - cross) * weight(half) + high * weight(2 * half)

  split_at(a, half)
  weights_multiply(half, half)
}
