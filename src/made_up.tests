// Made-up timings for the tests, where the clock stands still. In all of them, schoolbook takes
// 1000 ns and plain Karatsuba 2000.
import ./counts { Count }
import ./runs { Hybrid, Nanoseconds, Row, Run, Times }

// How a threshold does against schoolbook, and the times that it repeats to do so. `noise` and
// `scattered` are both too noisy, with ratios of 1.11 and 0.64.
pub table Pace | pattern: List<F64> {
  win          | [800.0]
  tie          | [1000.0]
  loss         | [1250.0]
  noise        | [625.0, 1600.0]
  scattered    | [500.0, 1562.5, 1562.5, 1562.5, 500.0]
  too_short    | [0.0]
}

// These times in turn, for as many rounds as it takes.
pub fn repeating(pattern: [F64], rounds: Size = 20) -> Times {
  rounds_ns = List.filled_by(rounds, round => Nanoseconds(pattern[round % pattern.size]))
  Times { rounds_ns, overhead_ns: 1.0 }
}

// Each threshold comes with the times that it repeats.
pub fn row(limbs: Count, hybrids: [(Count, List<F64>)], rounds: Size = 20) -> Row {
  Row {
    limbs,
    schoolbook: repeating([1000.0], rounds),
    karatsuba: repeating([2000.0], rounds),
    hybrids: hybrids.map(((threshold, pattern)) => Hybrid {
      threshold,
      times: repeating(pattern, rounds),
    }),
  }
}

// A run of one threshold. Each size comes with its pace there, or none if it wasn't timed there.
pub fn paced_run(
  seed: Int,
  sizes: [(Count, Pace?)],
  rounds: Size = 6,
  threshold: Count = 8,
) -> Run {
  rows = sizes.map(((limbs, pace)) => match pace {
    some(timed) => row(limbs, [(threshold, timed.pattern)], rounds)
    none => row(limbs, [], rounds)
  })

  Run { seed, rows }
}

// A run of several thresholds. Each size comes with one steady time for each of them.
pub fn steady_run(
  seed: Int,
  thresholds: [Count],
  sizes: [(Count, List<F64>)],
  rounds: Size = 6,
) -> Run {
  rows = sizes.map(((limbs, times)) => {
    row(limbs, List.filled_by(thresholds.size, at => (thresholds[at], [times[at]])), rounds)
  })

  Run { seed, rows }
}
