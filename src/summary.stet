// Scores every method at each size, over all the runs, and gives the size its verdict.
import ./contest { Contest, Outcome, OverallScore, overall_score }
import ./counts { Count }
import ./karatsuba
import ./method { Method }
import ./pools { Pool, has_size, met, pools_of }
import ./runs { Run }

pub data SizeSummary { limbs: Count, schoolbook_ns: F64, scores: Map<Method, OverallScore> }

// One summary for each size that any run has, from the smallest up. A method is only ever compared
// with schoolbook in the same round of the same run, so the runs needn't have the same thresholds.
pub fn summarize(all_runs: [Run]) -> List<SizeSummary> {
  proved require runs.are_distinct(all_runs)
  claim every i in 1..result.size { result[i - 1].limbs < result[i].limbs }
  claim every limbs: Count {
    result.any(size => size.limbs == limbs) == has_size(all_runs, limbs)
  }

  // A method's score comes from its contests at that size, in all the runs.
  claim every size in result {
    pools_of(all_runs).get(size.limbs) is some(pool) and every method: Method {
      identical(size.scores.get(method), pool.contests.get(method).map(overall_score))
    }
  }

  claim every size in result {
    every method, score in size.scores { is_fair(score, met(all_runs, size.limbs, method)) }
  }

  pools_of(all_runs).map(summarize_size).sorted_by(size => size.limbs)
}

fn summarize_size(limbs: Count, pool: Pool) -> SizeSummary {
  claim result.limbs == limbs
  claim every method: Method {
    identical(result.scores.get(method), pool.contests.get(method).map(overall_score))
  }

  claim every method, score in result.scores { is_fair(score, pool.held(method)) }

  scores = Map.of_pairs(pool.contests.map((method, each_run) => (method, overall_score(each_run))))
  SizeSummary { limbs, schoolbook_ns: pool.schoolbook.to_case().median(), scores }
}

// However long some runs were, a method is never faster where some found it slower, unless more
// found it faster. Nor does a long run hide that most of them found it slower.
spec fn is_fair(score: OverallScore, each_run: [Contest]) -> Bool {
  (wins, losses) = (contest.runs_with(:faster, each_run), contest.runs_with(:slower, each_run))
  (score.outcome != :faster or losses == 0 or wins > losses)
    and score.most_runs_lost == contest.are_mostly_losses(each_run)
}

// Whether over half of the runs that timed a method at a size, each judged alone, found it slower.
pub spec fn most_runs_lost(all_runs: [Run], limbs: Count, method: Method) -> Bool {
  contest.are_mostly_losses(met(all_runs, limbs, method))
}

// Each threshold that was timed at any size, in ascending order.
pub fn thresholds_of(sizes: [SizeSummary]) -> List<Int> {
  claim every threshold: Int {
    result.has(threshold) == any size in sizes { size.scores.has(:hybrid(threshold)) }
  }

  var thresholds = Set<Int>()
  for done, size in sizes {
    invariant every threshold: Int {
      thresholds.has(threshold)
        == any earlier in sizes[..done] { earlier.scores.has(:hybrid(threshold)) }
    }

    spec before = thresholds
    for method, _ in size.scores {
      invariant every threshold: Int {
        thresholds.has(threshold)
          == (before.has(threshold)
            or (size.scores.has(:hybrid(threshold)) and not _rest.has(:hybrid(threshold))))
      }

      if method is :hybrid(threshold) { thresholds.add(threshold) }
    }
  }

  thresholds.keys().sorted()
}

// A threshold's score, unless it wasn't timed at this size or doesn't split it.
pub fn SizeSummary.split_score(self, threshold: Int) -> OverallScore? {
  spec hybrid = Method.hybrid(threshold)
  claim identical(result, if hybrid.splits(@limbs) { @scores.get(hybrid) } else { none })

  if karatsuba.recurses(@limbs, threshold) { @scores.get(:hybrid(threshold)) } else { none }
}

pub fn SizeSummary.split_outcome(self, threshold: Int) -> Outcome? {
  spec hybrid = Method.hybrid(threshold)
  claim result == if hybrid.splits(@limbs) { @scores.get(hybrid)?.outcome } else { none }

  @split_score(threshold)?.outcome
}

// The table's last column: how recursion did at this size, or none if no threshold was low enough
// to try it. A hybrid that doesn't split is schoolbook under another name, so its win is luck.
pub fn SizeSummary.verdict(self) -> Outcome? {
  claim (result is some(:faster)) == @has_split(:faster)
  claim (result is some(:noisy)) == (@has_split(:noisy) and not @has_split(:faster))
  claim (result is some(:even))
    == (@has_split(:even) and not @has_split(:faster) and not @has_split(:noisy))
  claim (result is none) == every outcome in Outcome.all { not @has_split(outcome) }

  outcomes = @scores.filter_map((method, score) => {
    if method is :hybrid(threshold) and karatsuba.recurses(@limbs, threshold) {
      score.outcome
    } else {
      none
    }
  })

  // Noise comes before a tie or a loss, since it may hide a win.
  [Outcome.faster, :noisy, :even, :slower].first_where(outcome => outcomes.has(outcome))
}

// Whether some hybrid that really splits operands of this size had that outcome.
pub spec fn SizeSummary.has_split(self, outcome: Outcome) -> Bool {
  any method, score in @scores {
    method is :hybrid(_) and method.splits(@limbs) and score.outcome == outcome
  }
}
