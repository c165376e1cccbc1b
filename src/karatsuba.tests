import random
import ./plain
import ./samples { Limb, dirty, extreme_limbs, full, limbs_of, pairs_of, reference_product }

fn product_of(a: [u64], b: [u64], threshold: Int) -> List<u64> {
  var product = dirty(a.size + b.size), scratch = dirty(scratch_size(a.size, b.size))
  multiply(edit product, a, b, threshold, edit scratch)
  product
}

test recurses {
  15, 16 => false
  16, 16 => true
  2, 0   => true
  1, 0   => false
}

test "agrees with the library's big integers at any threshold" (
  a_picks: List<Limb>,
  b_picks: List<Limb>,
  threshold: Int,
) {
  (a, b) = (limbs_of(a_picks), limbs_of(b_picks))
  expect product_of(a, b, threshold) == reference_product(a, b)
}

test "every pair of sizes splits correctly" {
  var rng = random.new(1)
  for a_size in 0..=24 {
    for b_size in 0..=24 {
      largest = (List.filled(a_size, full), List.filled(b_size, full))
      for (a, b) in [largest, (extreme_limbs(edit rng, a_size), extreme_limbs(edit rng, b_size))] {
        for threshold in [2, 3, 8] {
          expect product_of(a, b, threshold) == reference_product(a, b)
        }
      }
    }
  }
}

test "long operands recurse correctly" (seed: u64, a_size: u8, b_size: u8) {
  var rng = random.new(seed)
  (a, b) = (extreme_limbs(edit rng, a_size), extreme_limbs(edit rng, b_size))
  expect product_of(a, b, 2 + rng.below(20)) == reference_product(a, b)
}

test "agrees with the plain version at every size that measure times" {
  var rng = random.new(2)
  for size in 0..=72 {
    for (a, b) in pairs_of(edit rng, size, size) {
      expected = plain.product(a, b)
      for threshold in [2, 3, 4, 5, 8, 16, 24, 48] {
        expect product_of(a, b, threshold) == expected
      }
    }
  }
}
