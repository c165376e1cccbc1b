test "operands have the size that was asked for" (seed: Int) {
  size = each(1, 7, 1024, 1025)
  pairs = operand_pairs(size, seed)
  expect not pairs.is_empty()
  expect pairs.all(((a, b)) => a.limbs.size == size and b.limbs.size == size and a != b)
}

test "the seed decides the operands" {
  expect operand_pairs(8, 1) == operand_pairs(8, 1)
  expect operand_pairs(8, 1) != operand_pairs(8, 2)
}

test "every threshold is timed, even one above the size" {
  row = measure_size(12, [4, 12, 40], 1, timing.Options { rounds: 6 })
  expect row.limbs == 12
  expect row.hybrids.map(hybrid => hybrid.threshold) == [4, 12, 40]
  expect row.rivals().all(((_, times)) => times.rounds_ns.size == row.schoolbook.rounds_ns.size)
}

test "the rounds that fit in the time are all kept" {
  options = timing.Options { time_per_case: 100ms, rounds: each(6, 100, 100_000) }
  expect fit_rounds(options) == options
}
