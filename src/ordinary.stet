// The times that a report may hold, which are finite and never -0.0. Any other could make the order
// of the reports matter:
// - Two infinite times have no ratio, so their round can't be put in order among the others.
// - -0.0 equals 0.0, but turns its round's ratio negative. So it would matter which of two equal
//   runs was kept.
import ./runs { Hybrid, Nanoseconds, Row, Run, Times }

pub type InfiniteTime {}

pub InfiniteTime is Shown {
  fn text(self) -> LogLine { "a time or an overhead is infinite" }
}

// Returns the run with 0.0 for each -0.0, or fails if a time or an overhead is infinite.
pub fn normalize(run: Run) -> Run {
  claim if succeeds { result == run and is_ordinary(result) }

  rows = run.rows.map(row => Row {
    limbs: row.limbs,
    schoolbook: normalize_times(row.schoolbook),
    karatsuba: normalize_times(row.karatsuba),
    hybrids: row.hybrids.map(hybrid => Hybrid { ..hybrid, times: normalize_times(hybrid.times) }),
  })

  Run { seed: run.seed, rows }
}

fn normalize_times(times: Times) -> Times {
  claim if succeeds { result == times and are_ordinary(result) }

  Times {
    rounds_ns: times.rounds_ns.map(normalize_time),
    overhead_ns: normalize_time(times.overhead_ns),
  }
}

fn normalize_time(ns: Nanoseconds) -> Nanoseconds {
  if not ns.is_finite() { fail InfiniteTime {} }
  ns.abs()
}

pub spec fn is_ordinary(run: Run) -> Bool {
  every row in run.rows {
    are_ordinary(row.schoolbook)
      and are_ordinary(row.karatsuba)
      and every hybrid in row.hybrids { are_ordinary(hybrid.times) }
  }
}

spec fn are_ordinary(times: Times) -> Bool {
  is_ordinary_time(times.overhead_ns) and every ns in times.rounds_ns { is_ordinary_time(ns) }
}

spec fn is_ordinary_time(ns: F64) -> Bool { ns.is_finite() and not identical(ns, -0.0) }
