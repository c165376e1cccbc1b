import random
import ./plain
import ./samples { pairs_of }

test "agrees with the plain version, however the rows divide into parts" {
  var rng = random.new(1)
  for (a, b) in pairs_of(edit rng, each(0, 1, 7, 8, 9, 41), each(0, 1, 16, 40)) {
    expect checked_product(Natural(a), Natural(b), [4]) == Natural(plain.product(a, b))
  }
}

test "the first method that goes wrong is named" {
  faulty = each(Method.karatsuba, :hybrid(4), :hybrid(8))
  (a, b) = (Natural([1, 2]), Natural([3]))
  expect agreed_product(a, b, [4, 8], method => if method == faulty or method == :hybrid(8) {
    a
  } else {
    a.times(b, method)
  }) fails Disagreement { method: faulty, a_size: 2, b_size: 1 }
}
