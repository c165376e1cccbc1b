import ./contest { Score }
import ./made_up { Pace, repeating, row }
import ./runs { Hybrid, Row, Times }

fn run_of(rows: [Row]) -> Run { Run { seed: 0, rows } }

fn verdict_at_16(hybrids: [(Count, List<F64>)]) -> Outcome? {
  summarize([run_of([row(16, hybrids)])])[0].verdict()
}

test "recursion is as good as the best threshold that splits" {
  expect verdict_at_16([(4, [2000.0]), (8, [500.0, 1500.0]), (16, [800.0])]) == :faster
  expect verdict_at_16([(4, [2000.0]), (8, [500.0, 1500.0]), (16, [1000.0])]) == :noisy
  expect verdict_at_16([(4, [2000.0]), (16, [1000.0])]) == :even
  expect verdict_at_16([(4, [2000.0])]) == :slower
}

test "a threshold above the size says nothing about recursion" {
  expect verdict_at_16([(16, [2000.0]), (17, [500.0])]) == :slower
  expect verdict_at_16([(17, [500.0])]) is none
  expect summarize([run_of([row(1, [(1, [500.0])])])])[0].verdict() is none
}

test "runs that are too short alone can be clear together" {
  short = run_of([row(16, [(8, [800.0])], rounds: 3)])
  expect summarize([short])[0].verdict() == :noisy
  expect summarize([short, short])[0].verdict() == :faster
}

test "runs with different sizes are put in order" {
  sizes =
    summarize([run_of([row(8, []), row(32, [])]), run_of([row(4, []), row(8, []), row(16, [])])])
  expect sizes.map(size => size.limbs) == [4, 8, 16, 32]
}

fn undisputed(outcome: Outcome, speedup: F64) -> OverallScore {
  OverallScore { pooled: Score { outcome, speedup }, outcome, most_runs_lost: outcome == :slower }
}

test "a threshold from a run on a busy machine is compared with that run's schoolbook" {
  busy = Row {
    limbs: 16,
    schoolbook: repeating([3000.0]),
    karatsuba: repeating([6000.0]),
    hybrids: [Hybrid { threshold: 16, times: repeating([1500.0]) }],
  }

  size = summarize([run_of([row(16, [(8, [1250.0])])]), run_of([busy])])[0]
  expect size.scores[:hybrid(8)] == undisputed(:slower, 0.8)
  expect size.scores[:hybrid(16)] == undisputed(:faster, 2.0)
  expect size.scores[:karatsuba] == undisputed(:slower, 0.5)
}

test "pooled rounds are too short to tell if they are for any run's clock" {
  coarse = Row {
    ..row(16, [(8, [500.0])]),
    schoolbook: Times { ..repeating([1000.0]), overhead_ns: 600.0 },
  }

  both = [run_of([coarse]), run_of([row(16, [(8, [500.0])])])]
  expect summarize(each(both, both.reversed()))[0].verdict() == :noisy
}

table Length | rounds: Size {
  too_short  | 3
  short      | 6
  long       | 90
}

// One run's length, and how thresholds 4 and 8 did at 16 and at 32 limbs, where it timed them.
data Plan { length: Length, paces: [[Pace?; 2]; 2] }

fn planned_run(seed: Int, plan: Plan) -> Run {
  var rows = List<Row>()
  for at, limbs in [16, 32] {
    hybrids =
      [0, 1].filter_map(i => plan.paces[at][i].map(pace => (Count(4 + 4 * i), pace.pattern)))
    if not hybrids.is_empty() { rows.push(row(limbs, hybrids, plan.length.rounds)) }
  }

  Run { seed, rows }
}

// The score that README.md describes, from the times that one threshold had in each run.
fn plain_score(each_run: [Times]) -> OverallScore {
  all_rounds = Times { rounds_ns: each_run.flat_map(times => times.rounds_ns), overhead_ns: 1.0 }
  wins = each_run.count(times => score_alone(times).outcome == :faster)
  losses = each_run.count(times => score_alone(times).outcome == :slower)
  together = score_alone(all_rounds)
  is_disputed = (together.outcome == :faster and losses >= 1 and losses >= wins)
    or (together.outcome == :slower and wins >= 1 and wins >= losses)
  OverallScore {
    pooled: together,
    outcome: if is_disputed { :noisy } else { together.outcome },
    most_runs_lost: losses > each_run.size - losses,
  }
}

fn score_alone(times: Times) -> Score {
  Contest(repeating([1000.0], times.rounds_ns.size), times).score()
}

test "each threshold's score at each size is the one described, for any mix of runs" (
  plans: List<Plan>,
) {
  all_runs = List.filled_by(min(plans.size, 8), seed => planned_run(seed, plans[seed]))
  for size in summarize(all_runs) {
    rows = all_runs.flat_map(run => run.rows).filter(timed => timed.limbs == size.limbs)
    for threshold in [4, 8] {
      hybrids =
        rows.flat_map(timed => timed.hybrids).filter(hybrid => hybrid.threshold == threshold)
      if hybrids.is_empty() {
        expect not size.scores.has(:hybrid(threshold))
      } else {
        expect size.scores[:hybrid(threshold)] == plain_score(hybrids.map(hybrid => hybrid.times))
      }
    }
  }
}
