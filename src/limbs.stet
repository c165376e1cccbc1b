// Arithmetic on slices of 64-bit limbs. A slice has its lowest limb first, and may end in zeros.
import u128 { U128 }

// Returns a * b + addend + carry. The largest that can be is 2^128 - 1, so the sums never wrap.
pub inline fn multiply_add(a: u64, b: u64, addend: u64, carry: u64) -> U128 {
  claim result.value() == a * b + addend + carry

  u128.mul_wide(a, b).wrapping_add(U128 { low: addend }).wrapping_add(U128 { low: carry })
}

// Sets `row` to a * factor, and returns the limb that's carried out.
pub inline fn set_product(edit row: [u64], a: [u64], factor: u64) -> u64 {
  require row.size == a.size

  var carry: u64 = 0
  for i in 0..a.size {
    wide = multiply_add(a[i], factor, 0, carry)
    row[i] = wide.low
    carry = wide.high
  }

  carry
}

// Adds a * factor to `row`, and returns the limb that's carried out.
pub inline fn add_product(edit row: [u64], a: [u64], factor: u64) -> u64 {
  require row.size == a.size

  // Four limbs to a pass is about a tenth faster than one, at the sizes where thresholds lie.
  var carry: u64 = 0, done = 0
  while done + 4 <= a.size {
    for k in 0..4 {
      carry = add_limb_product(edit row, a, done + k, factor, carry)
    }

    done += 4
  }

  for i in done..a.size { carry = add_limb_product(edit row, a, i, factor, carry) }
  carry
}

inline fn add_limb_product(edit row: [u64], a: [u64], at: Int, factor: u64, carry: u64) -> u64 {
  require row.size == a.size, 0 <= at < a.size

  wide = multiply_add(a[at], factor, row[at], carry)
  row[at] = wide.low
  wide.high
}
