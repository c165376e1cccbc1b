// Why joining runs keeps the number that the groups spell.
part of decimal

// What a 1 in group n is worth.
spec fn base_to(n: Int) -> Int {
  claim 1 <= result <= positional.weight(n)

  if n <= 0 { 1 } else { base_to(n - 1) * group_base }
}

proof fn bases_multiply(m: Int, n: Int) {
  require m >= 0, n >= 0
  claim base_to(m + n) == base_to(m) * base_to(n)

  if n > 0 { bases_multiply(m, n - 1) }
}

spec fn Power.value(self) -> Int { positional.weight(@zeros) * positional.value(@limbs) }

// The number that's spelled, once each run of `size` groups has been turned into limbs.
spec fn value_of_runs(runs: [u64], size: Int) -> Int {
  require size >= 1
  decreases runs.size

  if runs.size <= size { return value(runs) }
  value(runs[..size]) + base_to(size) * value_of_runs(runs[size..], size)
}

// The same, where the runs below `at` are long and the others are still short.
spec fn part_way(runs: [u64], at: Int, long: Int, short: Int) -> Int {
  require at >= 0, long >= 1, short >= 1
  claim if at == 0 { result == value_of_runs(runs, short) }

  if at >= runs.size { return value_of_runs(runs, long) }
  value_of_runs(runs[..at], long) + base_to(at) * value_of_runs(runs[at..], short)
}

proof fn groups_are_runs(groups: [u64]) {
  claim value_of_groups(groups) == value_of_runs(groups, 1)

  if groups.size > 0 { groups_are_runs(groups[1..]) }
}

proof fn one_and_zeros(groups: [u64]) {
  require groups.size >= 1, groups[groups.size - 1] == 1
  require every i in 0..groups.size - 1 { groups[i] == 0 }
  claim value_of_groups(groups) == base_to(groups.size - 1)

  if groups.size > 1 { one_and_zeros(groups[1..]) }
}

proof fn two_runs_fit(runs: [u64], at: Int) {
  require 1 <= at < runs.size <= 2 * at
  claim value_of_runs(runs, at) == value(runs[..at]) + base_to(at) * value(runs[at..])
  claim value_of_runs(runs, at) < positional.weight(runs.size)

  split_at(runs, at)
}

proof fn split_runs(runs: [u64], at: Int, size: Int) {
  require size >= 1, 0 <= at <= runs.size, at % size == 0
  decreases at
  claim value_of_runs(runs, size)
    == value_of_runs(runs[..at], size) + base_to(at) * value_of_runs(runs[at..], size)

  if 0 < at < runs.size {
    split_runs(runs[size..], at - size, size)
    bases_multiply(size, at - size)
  }
}

// Making one long run of the short ones from `at` keeps the number.
proof fn one_more_run(before: [u64], runs: [u64], at: Int, long: Int, short: Int) {
  require 1 <= short <= long, long % short == 0, 0 <= at < runs.size, at % long == 0

  spec end = min(at + long, runs.size)

  require before.size == runs.size, before[..at] == runs[..at], before[end..] == runs[end..]
  require value(runs[at..end]) == value_of_runs(before[at..end], short)

  claim part_way(runs, at + long, long, short) == part_way(before, at, long, short)
  claim (at + long) % long == 0

  split_runs(runs[..end], at, long)
  prove value_of_runs(runs[..end], long)
    == value_of_runs(before[..at], long) + base_to(at) * value(runs[at..end])
  if end < runs.size {
    split_runs(before[at..], long, short)
    bases_multiply(at, long)
  }
}

// A short run that's left over at the top is also a long one.
proof fn end_of_pass(runs: [u64], at: Int, long: Int, short: Int) {
  require 1 <= short <= long, at >= max(runs.size - short, 0), at % long == 0
  claim part_way(runs, at, long, short) == value_of_runs(runs, long)

  if at < runs.size { split_runs(runs, at, long) }
}
