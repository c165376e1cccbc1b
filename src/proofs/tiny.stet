// Why the products that are worked out in registers are exact.
part of tiny

spec fn is_sign(sign: Sign) -> Bool { sign == 0 or sign == u64.max_value() }

spec fn signed(size: Int, sign: Sign) -> Int {
  if sign == 0 { size } else { -size }
}

// The lowest `count` limbs of a number that goes on with `padding`.
spec fn lowest(number: [u64], count: Int, padding: Sign) -> Int {
  opaque

  require count >= 0

  if count <= number.size { return value(number[..count]) }
  value(number) + if padding == 0 { 0 } else { weight(count) - weight(number.size) }
}

proof fn one_more_padded(number: [u64], at: Int, padding: Sign) {
  require at >= 0, is_sign(padding)
  claim lowest(number, at + 1, padding)
    == lowest(number, at, padding) + limb_of(number, at, padding) * weight(at)
  claim weight(at + 1) == weight(at) * (1 << 64)
}

spec fn joined(low: Int, high: Int, cross: Int, half: Int) -> Int {
  low + (low + high - cross) * weight(half) + high * weight(2 * half)
}

// All that `join` needs, given the distances x and y between each operand's halves.
proof fn halves_join(a: [u64], b: [u64], half: Int, x: Int, x_sign: Sign, y: Int, y_sign: Sign) {
  require 0 < half <= a.size <= 2 * half, b.size == a.size, is_sign(x_sign), is_sign(y_sign)
  require signed(x, x_sign) == value(a[..half]) - value(a[half..])
  require signed(y, y_sign) == value(b[..half]) - value(b[half..])

  spec low = value(a[..half]) * value(b[..half])
  spec high = value(a[half..]) * value(b[half..])
  claim is_sign(x_sign ^ y_sign), high + weight(half) <= weight(2 * half)
  claim joined(low, high, signed(x * y, x_sign ^ y_sign), half) == value(a) * value(b)
  claim 0 <= value(a) * value(b) < weight(2 * a.size)

  prove signed(x * y, x_sign ^ y_sign) == signed(x, x_sign) * signed(y, y_sign)
  three_products(a, b, half)
  product_fits(a, b)
  weight_grows(a.size - half, half)
  weights_multiply(half, half)
}

spec fn limb_of(number: [u64], at: Int, padding: u64) -> u64 {
  opaque
  number.get(at) else padding
}

// One link of a chain of carries that starts at limb `from`. A borrow is a carry of -1.
proof fn one_more_sum(
  before: [u64],
  sum: [u64],
  from: Int,
  at: Int,
  x: Int,
  y: Int,
  carry_in: Int,
  carry_out: Int,
) {
  require 0 <= from,
    0 <= at,
    from + at < sum.size,
    before.size == sum.size,
    sum == before.with_item_at(from + at, sum[from + at])
  require sum[from + at] + carry_out * (1 << 64) == x + y + carry_in
  claim value(sum[from..from + at + 1]) + carry_out * weight(at + 1)
    == value(before[from..from + at]) + carry_in * weight(at) + x * weight(at) + y * weight(at)
}

// The limbs that `join` works out are the whole answer, however much was carried out of them.
proof fn sum_is_joined(
  sum: [u64],
  low: [u64],
  high: Int,
  upper: [u64],
  cross: Int,
  half: Int,
  lost: Int,
) {
  require 0 <= half <= min(low.size, sum.size), sum[..half] == low[..half]
  require value(upper) == high + value(low[half..])
  require value(sum[half..]) + lost * weight(sum.size - half)
    == value(low[..half] + upper) + value(upper) - cross

  spec total = joined(value(low), high, cross, half)
  claim if 0 <= total < weight(sum.size) { value(sum) == total }

  whole = low[..half] + upper
  split_at(low, half)
  split_at(whole, half)
  split_at(sum, half)
  weights_multiply(half, half)
  weights_multiply(half, sum.size - half)
  prove value(sum[half..]) + lost * weight(sum.size - half)
    == value(low[half..]) + value(low) + high - cross + high * weight(half)
  prove value(sum) + lost * weight(sum.size) == total
}
