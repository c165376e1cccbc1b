// Turns groups of decimal digits into limbs. A group is below 2^64, so any run of groups fits in as
// many limbs, and is converted where it lies.
part proofs/decimal

import ./karatsuba
import ./limbs
import ./positional { split_at, value, weights_multiply, zeros_are_zero }

pub const digits_per_group = 19
pub const group_base: u64 = 10_000_000_000_000_000_000

// Beyond this many groups, it's faster to convert two halves and join them.
const max_run_size = 48

// Any threshold gives the same limbs. This is a fast one.
const threshold = 16

// A power of ten. Nearly a third of its limbs are zeros at the low end, which are only counted.
data Power { zeros: Size, limbs: List<u64> }

// The number that some groups spell.
pub spec fn value_of_groups(groups: [u64]) -> Int {
  claim 0 <= result

  if groups.size == 0 { 0 } else { groups[0] + group_base * value_of_groups(groups[1..]) }
}

// Both have the lowest first.
pub fn to_limbs(take groups: List<u64>) -> List<u64> {
  claim value(result) == value_of_groups(old groups)

  var run_size = groups.size
  while run_size > max_run_size { run_size = run_size.ceil_div(2) }
  if run_size == groups.size {
    convert_run(edit groups)
    return groups
  }

  spec number = value_of_groups(groups)
  spec var done = 0
  proof groups_are_runs(groups)
  for start in 0..groups.size by run_size {
    invariant done == start, start % run_size == 0, part_way(groups, start, run_size, 1) == number

    spec before = groups
    convert_run(edit groups[start..min(start + run_size, groups.size)])
    spec done += run_size
    proof one_more_run(before, groups, start, run_size, 1)
  }

  // `weight` is what a 1 is worth in the second of two runs.
  var weight = Power.of_base(run_size)
  loop {
    invariant run_size >= 1,
      value_of_runs(groups, run_size) == number,
      weight.value() == base_to(run_size)

    spec done = 0
    for start in 0..groups.size - run_size by 2 * run_size {
      invariant done == start, start % (2 * run_size) == 0
      invariant part_way(groups, start, 2 * run_size, run_size) == number

      spec before = groups
      join(edit groups[start..min(start + 2 * run_size, groups.size)], run_size, weight)
      spec done += 2 * run_size
      proof one_more_run(before, groups, start, 2 * run_size, run_size)
    }

    proof {
      end_of_pass(groups, done, 2 * run_size, run_size)
      bases_multiply(run_size, run_size)
      weights_multiply(weight.zeros, weight.zeros)
    }

    run_size *= 2
    if run_size >= groups.size { return groups }
    weight = Power(2 * weight.zeros, product(weight.limbs, weight.limbs))
  }
}

// Each group, from the highest down, makes the number so far one limb longer.
fn convert_run(edit run: [u64]) {
  claim value(run) == value_of_groups(old run)

  run.reverse()
  for size in 0..run.size {
    invariant value(run[..size]) == value_of_groups((old run)[run.size - size..])

    group = run[size]
    run[size] = limbs.scale(edit run[..size], group_base, group)
  }
}

// Makes one number of the two that meet at `at`.
fn join(edit runs: [u64], at: Size, weight: Power) {
  proved require 1 <= at < runs.size <= 2 * at, weight.value() == base_to(at)
  claim value(runs) == value_of_runs(old runs, at)

  upper = product(runs[at..], weight.limbs)
  runs[at..].fill(0)
  proof {
    zeros_are_zero(runs[at..])
    split_at(runs, at)
    two_runs_fit(old runs, at)
  }

  limbs.add_at(edit runs, weight.zeros, upper)
}

// Drops the zeros from both ends of `number`, which is positive, and has `zeros` more below it.
fn Power.new(zeros: Size, number: [u64]) -> Power {
  claim result.value() == positional.weight(zeros) * value(number)

  first = number.find_where(limb => limb != 0) else panic("a power of ten isn't 0")
  last = number.find_last_where(limb => limb != 0) else first
  proof {
    zeros_are_zero(number[last + 1..])
    split_at(number, last + 1)
    split_at(number[..last + 1], first)
    weights_multiply(zeros, first)
  }

  Power { zeros: zeros + first, limbs: number[first..=last] }
}

fn Power.of_base(exponent: Size) -> Power {
  claim result.value() == base_to(exponent)

  var groups = List.filled(exponent + 1, u64(0))
  groups[exponent] = 1
  proof one_and_zeros(groups)
  convert_run(edit groups)
  Power(0, groups)
}

fn product(a: [u64], b: [u64]) -> List<u64> {
  claim value(result) == value(a) * value(b)

  var whole = List.filled(a.size + b.size, u64(0))
  var scratch = List.filled(karatsuba.scratch_size(a.size, b.size), u64(0))
  karatsuba.multiply(edit whole, a, b, threshold, edit scratch)
  whole
}
