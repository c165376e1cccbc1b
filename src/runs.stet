// The timings that one run of the tool collects.
import extra/timing
import ./counts { Count, Counts }
import ./method { Method }

// This allows infinity because it's a saved type, which can't be narrowed without declaring the old
// reports lost. `ordinary.normalize` refuses infinity as a report is read.
pub type Nanoseconds = F64 where it >= 0.0, "can't be negative"

// `rounds_ns` is the time of one product in each round. The methods take turns within a round, so
// rounds with the same number can be compared. Up to `overhead_ns` of each is the timing loop's.
pub data Times { rounds_ns: List<Nanoseconds>, overhead_ns: Nanoseconds }
  where rounds_ns.size >= 1, "needs a round"

pub data Hybrid { threshold: Count, times: Times }

// The timings for operands of one size.
pub data Row { limbs: Count, schoolbook: Times, karatsuba: Times, hybrids: List<Hybrid> }
  where every i in 1..hybrids.size { hybrids[i - 1].threshold < hybrids[i].threshold },
    "needs ascending thresholds"

pub data Run { seed: Int, rows: List<Row> }
  where every i in 1..rows.size { rows[i - 1].limbs < rows[i].limbs }, "needs ascending sizes"

// Drops the repeats of a run that's in several reports, which would pass for more evidence.
pub fn distinct(take all_runs: List<Run>) -> List<Run> {
  // No run is lost or made up, and none is counted twice.
  claim every run in old all_runs { result.has(run) }
  claim every run in result { (old all_runs).has(run) }
  claim are_distinct(result)

  var kept = List<Run>()
  for run in take all_runs { kept.push_unique(run) }
  kept
}

pub spec fn are_distinct(all_runs: [Run]) -> Bool {
  every later in 0..all_runs.size { not all_runs[..later].has(all_runs[later]) }
}

// The run as if it had timed no other sizes.
pub fn Run.only(self, sizes: Counts) -> Run {
  claim result.seed == @seed, identical(result.rows, @rows.filter(row => sizes.has(row.limbs)))

  Run { seed: @seed, rows: @rows.filter(row => sizes.has(row.limbs)) }
}

pub fn Times.to_case(self, name: Str = "") -> timing.Case {
  claim result.samples_ns.size == @rounds_ns.size, identical(result.overhead_ns, F64(@overhead_ns))
  claim every round, ns in @rounds_ns { identical(result.samples_ns[round], F64(ns)) }

  timing.Case { name, samples_ns: @rounds_ns.map(ns => F64(ns)), overhead_ns: @overhead_ns }
}

pub fn Times.first_rounds(self, count: Int) -> Times {
  require 1 <= count <= @rounds_ns.size

  Times { rounds_ns: @rounds_ns[..count], overhead_ns: @overhead_ns }
}

// Adds the rounds of another run.
pub fn Times.pool(edit self, other: Times) {
  @rounds_ns.extend(other.rounds_ns)
  @overhead_ns = max(@overhead_ns, other.overhead_ns)
}

// Each method that's compared with schoolbook.
pub fn Row.rivals(self) -> List<(Method, Times)> {
  var rivals: List<(Method, Times)> = [(:karatsuba, @karatsuba)]
  for hybrid in @hybrids { rivals.push((:hybrid(hybrid.threshold), hybrid.times)) }
  rivals
}
