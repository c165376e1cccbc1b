// Arithmetic on slices of 64-bit limbs. A slice has its lowest limb first, and may end in zeros.
import u128 { U128 }
import ./positional { one_more_limb, split_at, value, weight, weights_multiply }

// Returns a * b + carry. That's always below 2^128, so the sum never wraps.
inline fn multiply_add(a: u64, b: u64, carry: u64) -> U128 {
  claim result.value() == a * b + carry

  u128.mul_wide(a, b).wrapping_add(U128 { low: carry })
}

// Sets `number` to number * factor + addend, and returns the limb that's carried out.
pub inline fn scale(edit number: [u64], factor: u64, addend: u64) -> u64 {
  claim value(number) + result * weight(number.size) == value(old number) * factor + addend

  var carry = addend
  for i in 0..number.size {
    // The limbs so far and the carry are the product so far. Every loop here has a rule like this.
    invariant value(number[..i]) + carry * weight(i) == value((old number)[..i]) * factor + addend

    wide = multiply_add(number[i], factor, carry)
    number[i] = wide.low
    carry = wide.high
  }

  carry
}

// A Bool carry in this form, with `|` and not `or`, compiles to a chain of add-with-carry
// instructions. That's twice as fast as a sum in 128 bits. Write each chain as one loop, since a
// first link that's outside it passes its carry through a register.
pub inline fn add_with_carry(a: u64, b: u64, carry: Bool) -> (u64, Bool) {
  claim result.0 + Int(result.1) * (1 << 64) == a + b + Int(carry)

  partial = a +% b
  sum = partial +% u64(carry)
  (sum, (partial < a) | (sum < partial))
}

pub inline fn subtract_with_borrow(a: u64, b: u64, borrow: Bool) -> (u64, Bool) {
  claim result.0 - Int(result.1) * (1 << 64) == a - b - Int(borrow)

  partial = a -% b
  (partial -% u64(borrow), (a < b) | (partial < u64(borrow)))
}

// Adds one limb to `sum`, and returns what's carried out.
inline fn add_limb(edit sum: [u64], limb: u64) -> u64 {
  claim value(sum) + result * weight(sum.size) == value(old sum) + limb

  var carry = limb
  for i in 0..sum.size {
    invariant value(sum[..i]) + carry * weight(i) == value((old sum)[..i]) + limb

    if carry == 0 {
      proof {
        split_at(sum, i)
        split_at(old sum, i)
      }

      break
    }

    (total, overflows) = add_with_carry(sum[i], carry, false)
    sum[i] = total
    carry = u64(overflows)
  }

  carry
}

// Adds `addend` to `sum`, and returns what's carried out.
pub inline fn add(edit sum: [u64], addend: [u64]) -> u64 {
  require sum.size >= addend.size
  claim value(sum) + result * weight(sum.size) == value(old sum) + value(addend)

  carry = add_same_size(edit sum[..addend.size], addend)
  carry_out = add_limb(edit sum[addend.size..], u64(carry))
  proof {
    split_at(sum, addend.size)
    weights_multiply(addend.size, sum.size - addend.size)
  }

  carry_out
}

// Adds `addend` to `sum` from limb `at`, where the total is known to fit.
pub inline fn add_at(edit sum: [u64], at: Size, addend: [u64]) {
  require at + addend.size <= sum.size
  spec total = value(old sum) + value(addend) * weight(at)
  proved require total < weight(sum.size)
  claim value(sum) == total

  _carry = add(edit sum[at..], addend)
  proof {
    split_at(sum, at)
    weights_multiply(at, sum.size - at)
    prove value(sum) + _carry * weight(sum.size) == total
  }
}

inline fn add_same_size(edit sum: [u64], addend: [u64]) -> Bool {
  require sum.size == addend.size
  claim value(sum) + Int(result) * weight(sum.size) == value(old sum) + value(addend)

  var carry = false
  for i in 0..sum.size {
    invariant value(sum[..i]) + Int(carry) * weight(i) == value((old sum)[..i]) + value(addend[..i])

    (sum[i], carry) = add_with_carry(sum[i], addend[i], carry)
  }

  carry
}

// Adds an amount that may be negative to `sum`, which wraps around.
pub inline fn add_small(edit sum: [u64], amount: Int) {
  claim (value(sum) - value(old sum) - amount) % weight(sum.size) == 0

  if sum.is_empty() { return }
  limb = sum[0] +% u64.wrap(amount)
  carry = Int(limb < sum[0]) - Int(amount < 0)
  sum[0] = limb

  // This is rare if the amount is small.
  if carry != 0 { ripple(edit sum[1..], is_borrow: carry < 0) }
  proof {
    split_at(old sum, 1)
    split_at(sum, 1)
    weights_multiply(1, sum.size - 1)
    change = value(sum) - value(old sum) - amount
    prove change == 0 or change == -carry * weight(sum.size)
  }
}

// Adds 1 or -1 to `sum`, which wraps around.
fn ripple(edit sum: [u64], is_borrow: Bool) {
  spec one = if is_borrow { -1 } else { 1 }
  claim value(sum) == value(old sum) + one
    or value(sum) == value(old sum) + one - one * weight(sum.size)

  (step, wrapped) = if is_borrow { (u64.max_value(), u64.max_value()) } else { (u64(1), u64(0)) }
  for i, edit limb in sum {
    invariant value(sum[..i]) + one * weight(i) == value((old sum)[..i]) + one

    limb = limb +% step
    if limb != wrapped {
      proof {
        split_at(sum, i + 1)
        split_at(old sum, i + 1)
      }

      return
    }
  }
}

// Sets `difference` to a - b, and returns whether that borrowed.
inline fn subtract(edit difference: [u64], a: [u64], b: [u64]) -> Bool {
  require difference.size == a.size, a.size >= b.size
  claim value(difference) - Int(result) * weight(a.size) == value(a) - value(b)

  var borrow = false
  for i in 0..b.size {
    invariant value(difference[..i]) - Int(borrow) * weight(i) == value(a[..i]) - value(b[..i])

    (difference[i], borrow) = subtract_with_borrow(a[i], b[i], borrow)
  }

  for i in b.size..a.size {
    invariant value(difference[..i]) - Int(borrow) * weight(i) == value(a[..i]) - value(b)

    (difference[i], borrow) = subtract_with_borrow(a[i], 0, borrow)
  }

  borrow
}

fn negate(edit number: [u64]) {
  claim if value(old number) > 0 { value(number) == weight(number.size) - value(old number) }

  var borrow = false
  for i in 0..number.size {
    invariant value(number[..i]) - Int(borrow) * weight(i) == -value((old number)[..i])

    (number[i], borrow) = subtract_with_borrow(0, number[i], borrow)
  }
}

// Splits `number` at the size of `distance`, and sets that to |low - high|. Returns whether
// low - high is negative.
pub inline fn set_distance(edit distance: [u64], number: [u64]) -> Bool {
  require distance.size < number.size <= 2 * distance.size
  claim value(distance) * (if result { -1 } else { 1 })
    == value(number[..distance.size]) - value(number[distance.size..])

  // The top limbs nearly always tell which half is larger, and that picks the order without a
  // branch. If they mislead, the subtraction borrows.
  half = distance.size
  var is_swapped = false, borrow = false
  if number.size == 2 * half {
    is_swapped = number[half - 1] < number[2 * half - 1]
    larger = half * Int(is_swapped)
    borrow = subtract(edit distance, number[larger..][..half], number[half - larger..][..half])
  } else {
    borrow = subtract(edit distance, number[..half], number[half..])
  }

  spec difference = value(number[..half]) - value(number[half..])
  prove value(distance) - Int(borrow) * weight(half)
    == if is_swapped { -difference } else { difference }
  prove if is_swapped { difference < 0 } by {
    one_more_limb(number[..half], half - 1)
    one_more_limb(number[half..], half - 1)
  }

  if borrow {
    prove value(distance) > 0
    negate(edit distance)
    return true
  }

  is_swapped
}

// The first n limbs, in an array that can stay in registers.
pub inline fn load<n>(from: [u64]) -> [u64; n] {
  require from.size >= n
  claim result == from[..n]

  var first = [u64(0); n]
  for i in 0..n { first[i] = from[i] }
  first
}
