// Arithmetic on slices of 64-bit limbs. A slice has its lowest limb first, and may end in zeros.
import u128 { U128 }

// Returns a * b + addend + carry. The largest that can be is 2^128 - 1, so the sums never wrap.
pub inline fn multiply_add(a: u64, b: u64, addend: u64, carry: u64) -> U128 {
  claim result.value() == a * b + addend + carry

  u128.mul_wide(a, b).wrapping_add(U128 { low: addend }).wrapping_add(U128 { low: carry })
}

// Sets `row` to a * factor, and returns the limb that's carried out.
pub inline fn set_product(edit row: [u64], a: [u64], factor: u64) -> u64 {
  require row.size == a.size

  var carry: u64 = 0
  for i in 0..a.size {
    wide = multiply_add(a[i], factor, 0, carry)
    row[i] = wide.low
    carry = wide.high
  }

  carry
}

// Adds a * factor to `row`, and returns the limb that's carried out.
pub inline fn add_product(edit row: [u64], a: [u64], factor: u64) -> u64 {
  require row.size == a.size

  // Four limbs to a pass is about a tenth faster than one, at the sizes where thresholds lie.
  var carry: u64 = 0, done = 0
  while done + 4 <= a.size {
    for k in 0..4 {
      carry = add_limb_product(edit row, a, done + k, factor, carry)
    }

    done += 4
  }

  for i in done..a.size { carry = add_limb_product(edit row, a, i, factor, carry) }
  carry
}

inline fn add_limb_product(edit row: [u64], a: [u64], at: Int, factor: u64, carry: u64) -> u64 {
  require row.size == a.size, 0 <= at < a.size

  wide = multiply_add(a[at], factor, row[at], carry)
  row[at] = wide.low
  wide.high
}

// A Bool carry in this form, with `|` and not `or`, compiles to a chain of add-with-carry
// instructions. That's twice as fast as a sum in 128 bits.
inline fn add_with_carry(a: u64, b: u64, carry: Bool) -> (u64, Bool) {
  partial = a +% b
  sum = partial +% u64(carry)
  (sum, (partial < a) | (sum < partial))
}

inline fn subtract_with_borrow(a: u64, b: u64, borrow: Bool) -> (u64, Bool) {
  partial = a -% b
  (partial -% u64(borrow), (a < b) | (partial < u64(borrow)))
}

// Adds one limb to `sum`, and returns what's carried out.
pub inline fn add_limb(edit sum: [u64], limb: u64) -> u64 {
  var carry = limb
  for i in 0..sum.size {
    if carry == 0 { break }
    (total, overflows) = add_with_carry(sum[i], carry, false)
    sum[i] = total
    carry = u64(overflows)
  }

  carry
}

// Adds `addend` to `sum`, and returns what's carried out.
pub inline fn add(edit sum: [u64], addend: [u64]) -> u64 {
  require sum.size >= addend.size

  carry = add_same_size(edit sum[..addend.size], addend)
  add_limb(edit sum[addend.size..], u64(carry))
}

inline fn add_same_size(edit sum: [u64], addend: [u64]) -> Bool {
  require sum.size == addend.size

  var carry = false
  for i in 0..sum.size { (sum[i], carry) = add_with_carry(sum[i], addend[i], carry) }
  carry
}

// Sets `b` to a - b, and returns whether that borrowed.
pub inline fn subtract_from(a: [u64], edit b: [u64]) -> Bool {
  require a.size == b.size

  var borrow = false
  for i in 0..a.size { (b[i], borrow) = subtract_with_borrow(a[i], b[i], borrow) }
  borrow
}

// Sets `difference` to a - b, and returns whether that borrowed.
inline fn subtract(edit difference: [u64], a: [u64], b: [u64]) -> Bool {
  require difference.size == a.size, a.size >= b.size

  var borrow = false
  for i in 0..b.size {
    (difference[i], borrow) = subtract_with_borrow(a[i], b[i], borrow)
  }

  for i in b.size..a.size {
    (difference[i], borrow) = subtract_with_borrow(a[i], 0, borrow)
  }

  borrow
}

inline fn is_less(a: [u64], b: [u64]) -> Bool {
  require a.size >= b.size

  for i in reverse b.size..a.size {
    if a[i] != 0 { return false }
  }

  for i in reverse 0..b.size {
    if a[i] != b[i] { return a[i] < b[i] }
  }

  false
}

// Sets `distance` to |a - b|, and returns whether a - b is negative.
pub inline fn set_distance(edit distance: [u64], a: [u64], b: [u64]) -> Bool {
  require distance.size == a.size, a.size >= b.size

  if not is_less(a, b) {
    _ = subtract(edit distance, a, b)
    return false
  }

  _ = subtract(edit distance[..b.size], b, a[..b.size])
  for i in b.size..a.size { distance[i] = 0 }
  true
}
