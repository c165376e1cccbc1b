// Arithmetic on slices of 64-bit limbs. A slice has its lowest limb first, and may end in zeros.
import u128 { U128 }
import ./positional { one_more_limb, split_at, value, weight, weight_grows, weights_multiply }

// Returns a * b + addend + carry. The largest that can be is 2^128 - 1, so the sums never wrap.
pub inline fn multiply_add(a: u64, b: u64, addend: u64, carry: u64) -> U128 {
  claim result.value() == a * b + addend + carry

  u128.mul_wide(a, b).wrapping_add(U128 { low: addend }).wrapping_add(U128 { low: carry })
}

// Sets `row` to a * factor, and returns the limb that's carried out.
pub inline fn set_product(edit row: [u64], a: [u64], factor: u64) -> u64 {
  require row.size == a.size
  claim value(row) + result * weight(a.size) == value(a) * factor

  var carry: u64 = 0
  for i in 0..a.size {
    // The limbs so far and the carry are the product so far. Every loop here has a rule like this.
    invariant value(row[..i]) + carry * weight(i) == value(a[..i]) * factor

    wide = multiply_add(a[i], factor, 0, carry)
    row[i] = wide.low
    carry = wide.high
    proof { one_more_limb(a, i) }
  }

  carry
}

// A Bool carry in this form, with `|` and not `or`, compiles to a chain of add-with-carry
// instructions. That's twice as fast as a sum in 128 bits.
pub inline fn add_with_carry(a: u64, b: u64, carry: Bool) -> (u64, Bool) {
  claim result.0 + Int(result.1) * (1 << 64) == a + b + Int(carry)

  partial = a +% b
  sum = partial +% u64(carry)
  (sum, (partial < a) | (sum < partial))
}

inline fn subtract_with_borrow(a: u64, b: u64, borrow: Bool) -> (u64, Bool) {
  claim result.0 - Int(result.1) * (1 << 64) == a - b - Int(borrow)

  partial = a -% b
  (partial -% u64(borrow), (a < b) | (partial < u64(borrow)))
}

// Adds one limb to `sum`, and returns what's carried out.
pub inline fn add_limb(edit sum: [u64], limb: u64) -> u64 {
  claim value(sum) + result * weight(sum.size) == value(old sum) + limb

  var carry = limb
  for i in 0..sum.size {
    invariant value(sum[..i]) + carry * weight(i) == value((old sum)[..i]) + limb

    if carry == 0 {
      proof {
        split_at(sum, i)
        split_at(old sum, i)
      }

      break
    }

    (total, overflows) = add_with_carry(sum[i], carry, false)
    sum[i] = total
    carry = u64(overflows)
    proof { one_more_limb(old sum, i) }
  }

  carry
}

// Adds `addend` to `sum`, and returns what's carried out.
pub inline fn add(edit sum: [u64], addend: [u64]) -> u64 {
  require sum.size >= addend.size
  claim value(sum) + result * weight(sum.size) == value(old sum) + value(addend)

  carry = add_same_size(edit sum[..addend.size], addend)
  carry_out = add_limb(edit sum[addend.size..], u64(carry))
  proof {
    split_at(sum, addend.size)
    weights_multiply(addend.size, sum.size - addend.size)
  }

  carry_out
}

inline fn add_same_size(edit sum: [u64], addend: [u64]) -> Bool {
  require sum.size == addend.size
  claim value(sum) + Int(result) * weight(sum.size) == value(old sum) + value(addend)

  var carry = false
  for i in 0..sum.size {
    invariant value(sum[..i]) + Int(carry) * weight(i) == value((old sum)[..i]) + value(addend[..i])

    (sum[i], carry) = add_with_carry(sum[i], addend[i], carry)
  }

  carry
}

// Sets `b` to a - b, and returns whether that borrowed.
pub inline fn subtract_from(a: [u64], edit b: [u64]) -> Bool {
  require a.size == b.size
  claim value(b) - Int(result) * weight(b.size) == value(a) - value(old b)

  var borrow = false
  for i in 0..a.size {
    invariant value(b[..i]) - Int(borrow) * weight(i) == value(a[..i]) - value((old b)[..i])

    (b[i], borrow) = subtract_with_borrow(a[i], b[i], borrow)
  }

  borrow
}

// Sets `difference` to a - b, where `b` isn't the larger.
inline fn subtract(edit difference: [u64], a: [u64], b: [u64]) {
  require difference.size == a.size, a.size >= b.size
  proved require value(a) >= value(b)
  claim value(difference) == value(a) - value(b)

  var borrow = false
  for i in 0..b.size {
    invariant value(difference[..i]) - Int(borrow) * weight(i) == value(a[..i]) - value(b[..i])

    (difference[i], borrow) = subtract_with_borrow(a[i], b[i], borrow)
  }

  for i in b.size..a.size {
    invariant value(difference[..i]) - Int(borrow) * weight(i) == value(a[..i]) - value(b)

    (difference[i], borrow) = subtract_with_borrow(a[i], 0, borrow)
  }
}

inline fn is_less(a: [u64], b: [u64]) -> Bool {
  require a.size >= b.size
  claim result == (value(a) < value(b))
  claim if result { value(a) == value(a[..b.size]) }

  for i in reverse b.size..a.size {
    invariant value(a) == value(a[..i])

    proof { weight_grows(b.size, i) }

    if a[i] != 0 { return false }
  }

  for i in reverse 0..b.size {
    invariant value(a) - value(b) == value(a[..i]) - value(b[..i])

    if a[i] != b[i] { return a[i] < b[i] }
  }

  false
}

// Sets `distance` to |a - b|, and returns whether a - b is negative.
pub inline fn set_distance(edit distance: [u64], a: [u64], b: [u64]) -> Bool {
  require distance.size == a.size, a.size >= b.size
  claim value(distance) == if result { value(b) - value(a) } else { value(a) - value(b) }

  if not is_less(a, b) {
    subtract(edit distance, a, b)
    return false
  }

  subtract(edit distance[..b.size], b, a[..b.size])
  for i in b.size..a.size { distance[i] = 0 }

  true
}
