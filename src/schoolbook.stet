// Long multiplication, with one row for each limb of the second operand.
import hint
import ./limbs

// Overwrites `product` with a * b. It's fastest if `a` is the longer operand.
pub fn multiply(edit product: [u64], a: [u64], b: [u64]) {
  require product.size == a.size + b.size
  claim never allocates
  claim never frees

  // Every method has to run the same machine code here, or their timings couldn't be compared.
  hint.no_inline()
  if b.is_empty() { return product.fill(0) }

  product[a.size] = limbs.set_product(edit product[..a.size], a, b[0])
  for row in 1..b.size {
    product[row + a.size] = limbs.add_product(edit product[row..row + a.size], a, b[row])
  }
}
