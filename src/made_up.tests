// Made-up timings for the tests, where the clock stands still.
import ./counts { Count }
import ./runs { Hybrid, Nanoseconds, Row, Times }

// These times in turn, for as many rounds as it takes.
pub fn repeating(pattern: [F64], rounds: Size = 20) -> Times {
  rounds_ns = List.filled_by(rounds, round => Nanoseconds(pattern[round % pattern.size]))
  Times { rounds_ns, overhead_ns: 1.0 }
}

// Schoolbook takes 100 ns and Karatsuba 400. Each threshold comes with the times that it repeats.
pub fn row(limbs: Count, hybrids: [(Count, List<F64>)], rounds: Size = 20) -> Row {
  Row {
    limbs,
    schoolbook: repeating([100.0], rounds),
    karatsuba: repeating([400.0], rounds),
    hybrids: hybrids.map(((threshold, pattern)) => Hybrid {
      threshold,
      times: repeating(pattern, rounds),
    }),
  }
}
