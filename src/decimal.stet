// Turns groups of decimal digits into limbs. A group is below 2^64, so any run of groups fits in as
// many limbs, and is converted where it lies.
import ./karatsuba
import ./limbs

pub const digits_per_group = 19
const group_base: u64 = 10_000_000_000_000_000_000

// Beyond this many groups, it's faster to convert two halves and join them.
const max_run_size = 48

// Any threshold gives the same limbs. This is a fast one.
const threshold = 16

// A power of ten. Nearly a third of its limbs are zeros at the low end, which are only counted.
data Power { zeros: Size, limbs: List<u64> }

// Both have the lowest first.
pub fn to_limbs(take groups: List<u64>) -> List<u64> {
  var run_size = groups.size
  while run_size > max_run_size { run_size = run_size.ceil_div(2) }
  if run_size == groups.size {
    convert_run(edit groups)
    return groups
  }

  for start in 0..groups.size by run_size {
    convert_run(edit groups[start..min(start + run_size, groups.size)])
  }

  // `weight` is what a 1 is worth in the second of two runs.
  var weight = Power.of_base(run_size)
  loop {
    for start in 0..groups.size - run_size by 2 * run_size {
      join(edit groups[start..min(start + 2 * run_size, groups.size)], run_size, weight)
    }

    run_size *= 2
    if run_size >= groups.size { return groups }
    weight = Power(2 * weight.zeros, product(weight.limbs, weight.limbs))
  }
}

// Each group, from the highest down, makes the number so far one limb longer.
fn convert_run(edit run: [u64]) {
  run.reverse()
  for size in 0..run.size {
    group = run[size]
    run[size] = limbs.scale(edit run[..size], group_base, group)
  }
}

// Makes one number of the two that meet at `at`.
fn join(edit runs: [u64], at: Size, weight: Power) {
  upper = product(runs[at..], weight.limbs)
  runs[at..].fill(0)
  _ = limbs.add(edit runs[weight.zeros..], upper)
}

// Drops the zeros from both ends of `number`, which is positive, and has `zeros` more below it.
fn Power.new(zeros: Size, number: [u64]) -> Power {
  first = number.find_where(limb => limb != 0) else panic("a power of ten isn't 0")
  last = number.find_last_where(limb => limb != 0) else first
  Power { zeros: zeros + first, limbs: number[first..=last] }
}

fn Power.of_base(exponent: Size) -> Power {
  var groups = List.filled(exponent + 1, u64(0))
  groups[exponent] = 1
  convert_run(edit groups)
  Power(0, groups)
}

fn product(a: [u64], b: [u64]) -> List<u64> {
  var result = List.filled(a.size + b.size, u64(0))
  var scratch = List.filled(karatsuba.scratch_size(a.size, b.size), u64(0))
  karatsuba.multiply(edit result, a, b, threshold, edit scratch)
  result
}
