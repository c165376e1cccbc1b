// Long multiplication, a band of rows at a time.
//
// A band multiplies all of `a` by a few limbs of `b`. The part of the product that it's working on
// is a window that stays in registers, so the product is read and written once for each band, and
// not once for each row.
import u128 { U128 }
import ./limbs { add_with_carry }
import ./positional { one_more_limb, split_at, value, weight, zeros_are_zero }

// The widest window for which x86-64 has enough registers.
const band_size = 7

// Operands of equal size, up to this one, have code for just their size, which needs no loops.
const max_fixed_size = 16

// Overwrites `product` with a * b. It's fastest if `a` is the longer operand.
pub fn multiply(edit product: [u64], a: [u64], b: [u64]) {
  require product.size == a.size + b.size
  claim value(product) == value(a) * value(b)
  claim never allocates
  claim never frees

  if a.size == b.size and 1 <= a.size <= max_fixed_size {
    multiply_by_size<1, max_fixed_size>(edit product, a, b)
  } else {
    any_bands(edit product, a, b)
  }
}

// Finds the code for the operands' size, which is from `low` to `high`, by a binary search.
fn multiply_by_size<low, high>(edit product: [u64], a: [u64], b: [u64]) {
  require low <= a.size <= high, b.size == a.size, product.size == 2 * a.size
  claim value(product) == value(a) * value(b)

  if low == high {
    multiply_fixed<low>(edit product, a, b)
  } else if a.size <= (low + high) / 2 {
    multiply_by_size<low, (low + high) / 2>(edit product, a, b)
  } else {
    multiply_by_size<(low + high) / 2 + 1, high>(edit product, a, b)
  }
}

// `multiply`, for operands of n limbs each. Don't make the functions that it calls inline: the
// methods' timings are only comparable if they all run the same copy of those.
pub inline fn multiply_fixed<n>(edit product: [u64], a: [u64], b: [u64]) {
  require a.size == n, b.size == n, product.size == 2 * n
  claim value(product) == value(a) * value(b)

  if n <= max_fixed_size {
    even_bands<n, (n + band_size - 1) / band_size>(edit product, a, b)
  } else {
    any_bands(edit product, a, b)
  }
}

// The bands are all as wide, apart from the first, which also has the leftover rows.
fn even_bands<n, count>(edit product: [u64], a: [u64], b: [u64]) {
  require a.size == n, b.size == n, product.size == 2 * n
  claim value(product) == value(a) * value(b)

  width = n / count
  first = width + n % count
  set_band<n / count + n % count>(edit product[..first + n], a[..n], b[..first])
  for band in 0..count - 1 {
    invariant value(product[..first + band * width + n])
      == value(a) * value(b[..first + band * width])

    row = first + band * width
    spec before = product
    add_band<n / count>(edit product[row..row + width + n], a[..n], b[row..row + width])
    proof one_more_band(before, product, a, b, row, row + width)
  }
}

fn any_bands(edit product: [u64], a: [u64], b: [u64]) {
  require product.size == a.size + b.size
  claim value(product) == value(a) * value(b)

  if b.is_empty() {
    product.fill(0)
    proof zeros_are_zero(product)
    return
  }

  // The first band has the leftover rows, since it has nothing to read back from the product.
  first = (b.size - 1) % band_size + 1
  match first {
    1 => set_band<1>(edit product[..a.size + 1], a, b[..1])
    2 => set_band<2>(edit product[..a.size + 2], a, b[..2])
    3 => set_band<3>(edit product[..a.size + 3], a, b[..3])
    4 => set_band<4>(edit product[..a.size + 4], a, b[..4])
    5 => set_band<5>(edit product[..a.size + 5], a, b[..5])
    6 => set_band<6>(edit product[..a.size + 6], a, b[..6])
    else => set_band<7>(edit product[..a.size + 7], a, b[..7])
  }

  for row in first..b.size by band_size {
    invariant value(product[..row + a.size]) == value(a) * value(b[..row])

    end = row + band_size
    spec before = product
    add_band<band_size>(edit product[row..end + a.size], a, b[row..end])
    proof one_more_band(before, product, a, b, row, end)
  }
}

// Adding the band from `row` to `end` turns the product with b[..row] into that with b[..end].
proof fn one_more_band(before: [u64], product: [u64], a: [u64], b: [u64], row: Int, end: Int) {
  require 0 <= row <= end <= b.size, before.size == product.size == a.size + b.size
  require value(before[..row + a.size]) == value(a) * value(b[..row])
  require product[..row] == before[..row]
  require value(product[row..end + a.size])
    == value(before[row..row + a.size]) + value(a) * value(b[row..end])
  claim value(product[..end + a.size]) == value(a) * value(b[..end])

  split_at(before[..row + a.size], row)
  split_at(product[..end + a.size], row)
  split_at(b[..end], row)
}

// Overwrites `product` with a * b.
inline fn set_band<n>(edit product: [u64], a: [u64], b: [u64]) {
  require b.size == n, product.size == a.size + n
  claim value(product) == value(a) * value(b)

  var window = [u64(0); n]
  for i in 0..a.size {
    invariant value(product[..i]) + value(window) * weight(i) == value(a[..i]) * value(b)

    product[i] = slide(edit window, a[i], b, 0)
  }

  spec before = product
  for k in 0..n { product[a.size + k] = window[k] }
  prove product[..a.size] == before[..a.size] and product[a.size..] == window
  proof split_at(product, a.size)
}

// Adds a * b to the limbs of `product` below a.size, and overwrites the rest with what's carried.
inline fn add_band<n>(edit product: [u64], a: [u64], b: [u64]) {
  require b.size == n, product.size == a.size + n
  claim value(product) == value((old product)[..a.size]) + value(a) * value(b)

  var window = [u64(0); n]
  for i in 0..a.size {
    invariant value(product[..i]) + value(window) * weight(i)
      == value((old product)[..i]) + value(a[..i]) * value(b)

    product[i] = slide(edit window, a[i], b, product[i])
  }

  spec before = product
  for k in 0..n { product[a.size + k] = window[k] }
  prove product[..a.size] == before[..a.size] and product[a.size..] == window
  proof split_at(product, a.size)
}

// Adds factor * b + addend to the window, which always fits in one more limb. It returns the lowest
// limb of that sum, and keeps the others.
inline fn slide<n>(edit window: [u64; n], factor: u64, b: [u64], addend: u64) -> u64 {
  require b.size == n
  claim result + value(window) * (1 << 64) == value(old window) + factor * value(b) + addend

  var sum = [u64(0); n + 1]
  for k in 0..n { sum[k] = window[k] }
  prove value(sum) == value(window)

  // The products with b's odd limbs start one limb higher, which leaves room for the addend.
  _even_carry = add_chain<n, 0>(edit sum, factor, b, 0)
  _odd_carry = add_chain<n, 1>(edit sum, factor, b, addend)
  proof {
    chains_add_up(factor, b, n)
    row_fits(window, factor, b, addend)

    // The sum fits, so neither chain carried out of it.
    prove not _even_carry and not _odd_carry
    split_at(sum, 1)
  }

  for k in 0..n { window[k] = sum[k + 1] }
  prove window == sum[1..]
  sum[0]
}

// Adds the products with every second limb of b, from limb `first`, and `addend` if there's a limb
// below them. They don't overlap each other, so one chain of carries adds them all.
inline fn add_chain<n, first>(edit sum: [u64; n + 1], factor: u64, b: [u64], addend: u64) -> Bool {
  require b.size == n, first <= 1
  claim value(sum) + Int(result) * weight(n + 1)
    == value(old sum) + chain(factor, b, first, n + 1) + first * addend

  // With `0..n + 1`, this is unrolled sooner, and the loops around it no longer are.
  var carry = false
  for k in 0..=n {
    invariant value(sum[..k]) + Int(carry) * weight(k)
      == value((old sum)[..k]) + chain(factor, b, first, k) + min(first, k) * addend

    half = (k - first) % 2
    limb = if k < first { addend } else { product_half<n>(factor, b, k - half, half) }
    prove if k >= first {
      chain(factor, b, first, k + 1) == chain(factor, b, first, k) + limb * weight(k)
    }

    spec before = sum
    (sum[k], carry) = add_with_carry(sum[k], limb, carry)
    prove sum[..k] == before[..k] and before[k] == (old sum)[k]
    proof {
      one_more_limb(sum, k)
      one_more_limb(old sum, k)
    }
  }

  carry
}

// Limb 0 or 1 of factor * b[at], where b goes on with zeros.
inline fn product_half<n>(factor: u64, b: [u64], at: Int, half: Int) -> u64 {
  require b.size == n, at >= 0
  claim result == half_of(factor, b, at, half)

  wide = if at < n { u128.mul_wide(factor, b[at]) } else { U128 {} }
  if half == 0 { wide.low } else { wide.high }
}

spec fn half_of(factor: u64, b: [u64], at: Int, half: Int) -> Int {
  opaque
  wide = if 0 <= at < b.size { factor * b[at] } else { 0 }
  if half == 0 { wide % (1 << 64) } else { wide / (1 << 64) }
}

// What the products with every second limb of b, from limb `first`, add to the lowest `count`
// limbs.
spec fn chain(factor: u64, b: [u64], first: Int, count: Int) -> Int {
  claim if count <= 0 or count == first == 1 { result == 0 }

  if count <= 0 { return 0 }
  k = count - 1
  limb = if k % 2 == first { half_of(factor, b, k, 0) } else { half_of(factor, b, k - 1, 1) }
  chain(factor, b, first, k) + limb * weight(k)
}

proof fn chains_add_up(factor: u64, b: [u64], k: Int) {
  require 0 <= k <= b.size
  claim chain(factor, b, 0, k + 1) + chain(factor, b, 1, k + 1)
    == factor * value(b[..k]) + half_of(factor, b, k, 0) * weight(k)

  if k > 0 {
    chains_add_up(factor, b, k - 1)
    one_more_limb(b, k - 1)
  }
}

proof fn row_fits(window: [u64], factor: u64, b: [u64], addend: u64) {
  require window.size == b.size
  claim value(window) + factor * value(b) + addend < weight(b.size + 1)
}
