// Long multiplication, a band of rows at a time.
//
// A band multiplies all of `a` by a few limbs of `b`. The part of the product that it's working on
// is a window that stays in registers, so the product is read and written once for each band, and
// not once for each row.
import u128 { U128 }
import ./limbs { add_with_carry }
import ./positional { value }

// The widest window for which x86-64 has enough registers.
const band_size = 7

// Operands of equal size, up to this one, have code for just their size, which needs no loops.
const max_fixed_size = 16

// Overwrites `product` with a * b. It's fastest if `a` is the longer operand.
pub fn multiply(edit product: [u64], a: [u64], b: [u64]) {
  require product.size == a.size + b.size
  tested claim value(product) == value(a) * value(b)
  claim never allocates
  claim never frees

  if a.size == b.size and 1 <= a.size <= max_fixed_size {
    multiply_by_size<1, max_fixed_size>(edit product, a, b)
  } else {
    any_bands(edit product, a, b)
  }
}

// Finds the code for the operands' size, which is from `low` to `high`, by a binary search.
fn multiply_by_size<low, high>(edit product: [u64], a: [u64], b: [u64]) {
  require low <= a.size <= high, b.size == a.size, product.size == 2 * a.size

  if low == high {
    multiply_fixed<low>(edit product, a, b)
  } else if a.size <= (low + high) / 2 {
    multiply_by_size<low, (low + high) / 2>(edit product, a, b)
  } else {
    multiply_by_size<(low + high) / 2 + 1, high>(edit product, a, b)
  }
}

// `multiply`, for operands of n limbs each. Don't make the functions that it calls inline: the
// methods' timings are only comparable if they all run the same copy of those.
pub inline fn multiply_fixed<n>(edit product: [u64], a: [u64], b: [u64]) {
  require a.size == n, b.size == n, product.size == 2 * n

  if n <= max_fixed_size {
    even_bands<n, (n + band_size - 1) / band_size>(edit product, a, b)
  } else {
    any_bands(edit product, a, b)
  }
}

// The bands are all as wide, apart from the first, which also has the leftover rows.
fn even_bands<n, count>(edit product: [u64], a: [u64], b: [u64]) {
  require a.size == n, b.size == n, product.size == 2 * n

  width = n / count
  first = width + n % count
  set_band<n / count + n % count>(edit product[..first + n], a[..n], b[..first])
  for band in 0..count - 1 {
    row = first + band * width
    add_band<n / count>(edit product[row..row + width + n], a[..n], b[row..row + width])
  }
}

fn any_bands(edit product: [u64], a: [u64], b: [u64]) {
  require product.size == a.size + b.size

  if b.is_empty() {
    product.fill(0)
    return
  }

  // The first band has the leftover rows, since it has nothing to read back from the product.
  first = (b.size - 1) % band_size + 1
  match first {
    1 => set_band<1>(edit product[..a.size + 1], a, b[..1])
    2 => set_band<2>(edit product[..a.size + 2], a, b[..2])
    3 => set_band<3>(edit product[..a.size + 3], a, b[..3])
    4 => set_band<4>(edit product[..a.size + 4], a, b[..4])
    5 => set_band<5>(edit product[..a.size + 5], a, b[..5])
    6 => set_band<6>(edit product[..a.size + 6], a, b[..6])
    else => set_band<7>(edit product[..a.size + 7], a, b[..7])
  }

  for row in first..b.size by band_size {
    end = row + band_size
    add_band<band_size>(edit product[row..end + a.size], a, b[row..end])
  }
}

// Overwrites `product` with a * b.
inline fn set_band<n>(edit product: [u64], a: [u64], b: [u64]) {
  require b.size == n, product.size == a.size + n

  var window = [u64(0); n]
  for i in 0..a.size { product[i] = slide(edit window, a[i], b, 0) }
  for k in 0..n { product[a.size + k] = window[k] }
}

// Adds a * b to the limbs of `product` below a.size, and overwrites the rest with what's carried.
inline fn add_band<n>(edit product: [u64], a: [u64], b: [u64]) {
  require b.size == n, product.size == a.size + n

  var window = [u64(0); n]
  for i in 0..a.size { product[i] = slide(edit window, a[i], b, product[i]) }
  for k in 0..n { product[a.size + k] = window[k] }
}

// Adds factor * b + addend to the window, which always fits in one more limb. It returns the lowest
// limb of that sum, and keeps the others.
inline fn slide<n>(edit window: [u64; n], factor: u64, b: [u64], addend: u64) -> u64 {
  require b.size == n

  // The products with b's even limbs don't overlap each other, so one chain of carries adds them.
  var sum = [u64(0); n + 1], carry = false
  for k in 0..n { sum[k] = window[k] }
  for k in 0..=n {
    (sum[k], carry) = add_with_carry(sum[k], product_half<n>(factor, b, k - k % 2, k % 2), carry)
  }

  // Those with its odd limbs start one limb higher, which leaves room for the addend.
  carry = false
  for k in 0..=n {
    limb = if k == 0 { addend } else { product_half<n>(factor, b, k - (k - 1) % 2, (k - 1) % 2) }
    (sum[k], carry) = add_with_carry(sum[k], limb, carry)
  }

  for k in 0..n { window[k] = sum[k + 1] }
  sum[0]
}

// Limb 0 or 1 of factor * b[at], where b goes on with zeros.
inline fn product_half<n>(factor: u64, b: [u64], at: Int, half: Int) -> u64 {
  require b.size == n, at >= 0

  wide = if at < n { u128.mul_wide(factor, b[at]) } else { U128 {} }
  if half == 0 { wide.low } else { wide.high }
}
