// Pools the timings of any number of runs, and finds the size at which recursion starts to pay.
import ./contest { Contest, Outcome, Score }
import ./counts { Count }
import ./karatsuba
import ./method { Method }
import ./runs { Run, Times }

pub data SizeSummary { limbs: Count, schoolbook_ns: F64, scores: Map<Method, Score> }

// All the rounds of one size.
type Pool { schoolbook: Times, contests: Map<Method, Contest> }

// One summary for each size that any run has, from the smallest up. A method is only ever compared
// with schoolbook in the same round of the same run, so the runs needn't have the same thresholds.
pub fn summarize(all_runs: [Run]) -> List<SizeSummary> {
  var pools = Map<Count, Pool>()
  for run in all_runs {
    for row in run.rows {
      if edit pools.get(row.limbs) is some(pool) {
        pool.schoolbook.pool(row.schoolbook)
      } else {
        pools[row.limbs] = Pool { schoolbook: row.schoolbook, contests: Map() }
      }

      for (method, times) in row.rivals() {
        pools[row.limbs].add(method, Contest(row.schoolbook, times))
      }
    }
  }

  pools.map((limbs, pool) => pool.summary(limbs)).sorted_by(size => size.limbs)
}

fn Pool.add(edit self, method: Method, take contest: Contest) {
  if edit @contests.get(method) is some(earlier) {
    earlier.pool(contest)
  } else {
    @contests[method] = contest
  }
}

fn Pool.summary(self, limbs: Count) -> SizeSummary {
  scores = Map.of_pairs(@contests.map((method, contest) => (method, contest.score())))
  SizeSummary { limbs, schoolbook_ns: @schoolbook.to_case().median(), scores }
}

// How recursion did at this size, which is none if no threshold was low enough to try it. A hybrid
// that doesn't split is schoolbook under another name, so a win of its own is luck.
pub fn SizeSummary.recursion(self) -> Outcome? {
  claim (result is some(:faster)) == @has_split(:faster)
  claim (result is some(:noisy)) == (@has_split(:noisy) and not @has_split(:faster))
  claim (result is some(:even))
    == (@has_split(:even) and not @has_split(:faster) and not @has_split(:noisy))
  claim (result is none) == every outcome in Outcome.all { not @has_split(outcome) }

  outcomes = @scores.filter_map((method, score) => {
    if method is :hybrid(threshold) and karatsuba.recurses(@limbs, threshold) {
      score.outcome
    } else {
      none
    }
  })

  // Noise comes before a tie or a loss, since it may hide a win.
  [Outcome.faster, :noisy, :even, :slower].first_where(outcome => outcomes.has(outcome))
}

// Whether some hybrid that really splits operands of this size had that outcome.
pub spec fn SizeSummary.has_split(self, outcome: Outcome) -> Bool {
  any method, score in @scores {
    method is :hybrid(_) and method.splits(@limbs) and score.outcome == outcome
  }
}

// Where recursion starts to win for good, as a position among the outcomes of ascending sizes.
pub fn crossover(outcomes: [Outcome?]) -> Int? {
  // It won there, and it didn't tie or lose at any larger size.
  claim if result is some(at) { 0 <= at < outcomes.size and wins_from(outcomes, at) }

  // No smaller size would do, and if there's no answer then no size would.
  claim every at in 0..(result else outcomes.size) { not wins_from(outcomes, at) }

  var found: Int? = none
  for at in reverse 0..outcomes.size {
    match outcomes[at] {
      some(:faster) => found = at
      some(:slower) | some(:even) => break
      some(:noisy) | none => {}
    }
  }

  found
}

spec fn wins_from(outcomes: [Outcome?], at: Int) -> Bool {
  require 0 <= at < outcomes.size

  outcomes[at] is some(:faster)
    and every later in at..outcomes.size { outcomes[later] is not some(:slower | :even) }
}
