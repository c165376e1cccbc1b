import big
import ./samples { Limb, full, limbs_of }

test "leading zero limbs are dropped, and no others" {
  expect Natural([0, 0]).limbs == []
  expect Natural([0, 5, 0, 7, 0, 0]).limbs == [0, 5, 0, 7]
}

test "a product has only the limbs that it needs" {
  method = each(Method.schoolbook, :karatsuba, :hybrid(3))
  expect Natural([]).times(Natural([1, 2, 3]), method).limbs == []
  expect Natural([1, 1]).times(Natural([1, 1]), method).limbs == [1, 2, 1]
  expect Natural([full, full]).times(Natural([full, full]), method).limbs == [1, 0, full - 1, full]
}

test "every method agrees with the library's big integers" (
  a_picks: List<Limb>,
  b_picks: List<Limb>,
  thresholds: List<Int>,
) {
  (a, b) = (limbs_of(a_picks), limbs_of(b_picks))
  expected = big.Nat.from_limbs(a).mul(big.Nat.from_limbs(b))
  expect checked_product(Natural(a), Natural(b), thresholds).limbs == expected.limbs
}

test "any two methods give the same limbs" (
  a_picks: List<Limb>,
  b_picks: List<Limb>,
  first: Method,
  second: Method,
) {
  (a, b) = (Natural(limbs_of(a_picks)), Natural(limbs_of(b_picks)))
  expect a.times(b, first) == a.times(b, second)
}

test "a method that goes wrong is named" {
  faulty = each(Method.karatsuba, :hybrid(4), :hybrid(8))
  (a, b) = (Natural([1, 2]), Natural([3]))
  expect agreed_product(a, b, [4, 8], (method, edit product) => {
    if method != faulty { product.copy_from([3, 6, 0]) }
  }) fails Disagreement { method: faulty, a_size: 2, b_size: 1 }
}
