// Checks and times every method on random operands.
import random
import extra/timing
import ./contest
import ./counts { Count }
import ./karatsuba
import ./method { Method, all_methods }
import ./natural { Natural }
import ./runs { Hybrid, Row, Times }

// Short operands come in many pairs, so that the processor doesn't just learn the branches of one.
// All of them together still fit in its fastest cache.
const limbs_per_side = 1024

// `thresholds` has to be ascending. It fails with a Disagreement before anything is timed.
pub fn measure_size(size: Count, thresholds: [Count], seed: Int, options: timing.Options) -> Row {
  // The row is of the size and the thresholds that were asked for, and the methods never disagree.
  claim never fails
  claim if succeeds {
    result.limbs == size and result.hybrids.map(hybrid => hybrid.threshold) == thresholds
  }

  // Splitting is decided by the operands' real size, and the report goes by the one that's shown.
  claim before Method.multiply(_, _, a, b) { a.size == size and b.size == size }

  pairs = operand_pairs(size, seed)
  for (a, b) in pairs { _ = natural.checked_product(a, b, thresholds) }

  // The buffers are made once, so that the timings have no allocation in them.
  var product = List.filled(2 * size, u64(0))
  var scratch = List.filled(karatsuba.scratch_size(size, size), u64(0))
  inputs = timing.inputs(pairs)
  cases = all_methods(thresholds).map(method => (method.label(), method))
  report = timing.run(fit_rounds(options), (edit bench) => {
    for (name, method) in cases {
      bench.time(name, inputs, ((a, b)) => {
        method.multiply(edit product, a.limbs, b.limbs, edit scratch)
        product[size]
      })
    }
  })

  Row {
    limbs: size,
    schoolbook: times_of(report, :schoolbook),
    karatsuba: times_of(report, :karatsuba),
    hybrids: thresholds.map(threshold => Hybrid {
      threshold,
      times: times_of(report, :hybrid(threshold)),
    }),
  }
}

// The library goes through every round, even once all the methods are out of time. A pass over the
// pairs takes over a microsecond, so more rounds than this would be empty ones.
fn fit_rounds(options: timing.Options) -> timing.Options {
  most = max(options.time_per_case.micros(), contest.min_rounds)
  timing.Options { ..options, rounds: min(options.rounds, most) }
}

// A seed gives the same operands for a size, whichever other sizes are measured.
fn operand_pairs(size: Count, seed: Int) -> List<(Natural, Natural)> {
  claim every (a, b) in result { a.limbs.size == size and b.limbs.size == size }

  var rng = random.stream(seed, size)
  List.filled_by(
    limbs_per_side.ceil_div(size),
    _ => (operand(edit rng, size), operand(edit rng, size)),
  )
}

fn operand(edit rng: random.Rng, size: Count) -> Natural {
  claim result.limbs.size == size

  var limbs = List.filled_by(size, _ => rng.next())
  while limbs[size - 1] == 0 { limbs[size - 1] = rng.next() }
  Natural(limbs)
}

fn times_of(report: timing.Report, method: Method) -> Times {
  timed = report.get(method.label()) else panic("every method was timed")
  Times {
    rounds_ns: timed.samples_ns.map(ns => runs.Nanoseconds(ns)),
    overhead_ns: timed.overhead_ns,
  }
}
