// Long multiplication, with one row for each limb of the second operand.
import ./limbs
import ./positional { one_more_limb, split_at, value, weight, weights_multiply, zeros_are_zero }

// Overwrites `product` with a * b. It's fastest if `a` is the longer operand. Don't make it inline:
// the methods' timings are only comparable if they all run the same copy of it.
pub fn multiply(edit product: [u64], a: [u64], b: [u64]) {
  require product.size == a.size + b.size
  claim value(product) == value(a) * value(b)
  claim never allocates
  claim never frees

  if b.is_empty() {
    product.fill(0)
    proof zeros_are_zero(product)
    return
  }

  product[a.size] = limbs.set_product(edit product[..a.size], a, b[0])

  for row in 1..b.size {
    invariant value(product[..row + a.size]) == value(a) * value(b[..row])

    spec before = product
    product[row + a.size] = limbs.add_product(edit product[row..row + a.size], a, b[row])
    proof {
      split_at(before[..row + a.size], row)
      split_at(product[..row + a.size], row)
      prove product[..row] == before[..row]
      one_more_limb(product, row + a.size)
      one_more_limb(b, row)
      weights_multiply(row, a.size)
    }
  }
}
