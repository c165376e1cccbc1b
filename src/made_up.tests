// Made-up timings for the tests, where the clock stands still.
import ./runs { Nanoseconds, Times }

// These times in turn, for as many rounds as it takes.
pub fn repeating(pattern: [F64], rounds: Size = 20) -> Times {
  rounds_ns = List.filled_by(rounds, round => Nanoseconds(pattern[round % pattern.size]))
  Times { rounds_ns, overhead_ns: 1.0 }
}
