import random
import ./plain
import ./samples { Limb, dirty, full, limbs_of, pairs_of, reference_product }

fn product_of(a: [u64], b: [u64]) -> List<u64> {
  var product = dirty(a.size + b.size)
  multiply(edit product, a, b)
  product
}

test product_of {
  [], []            => []
  [7], []           => [0]
  [], [7, 7]        => [0, 0]
  [6], [7]          => [42, 0]
  [full], [full]    => [1, full - 1]
  [0, 1], [0, 1]    => [0, 0, 1, 0]
  [full, full], [2] => [full - 1, full, 1]
}

test "the largest operands of each size carry correctly" {
  a = List.filled(each(1..14), full)
  b = List.filled(each(1..14), full)
  expect product_of(a, b) == reference_product(a, b)
}

test "agrees with the library's big integers" (a_picks: List<Limb>, b_picks: List<Limb>) {
  (a, b) = (limbs_of(a_picks), limbs_of(b_picks))
  expect product_of(a, b) == reference_product(a, b)
}

test "agrees with the plain version at every pair of small sizes" {
  var rng = random.new(1)
  for a_size in 0..=22 {
    for b_size in 0..=22 {
      for (a, b) in pairs_of(edit rng, a_size, b_size) {
        expect product_of(a, b) == plain.product(a, b)
      }
    }
  }
}
