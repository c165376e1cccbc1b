import ./made_up { repeating }

fn against_1000_ns(pattern: [F64], rounds: Size = 20) -> Contest {
  Contest(repeating([1000.0], rounds), repeating(pattern, rounds))
}

fn outcome(pattern: [F64], rounds: Size) -> Outcome {
  against_1000_ns(pattern, rounds).score().outcome
}

test outcome {
  [800.0], 20                => :faster
  [940.0], 20                => :faster
  [960.0], 20                => :even
  [1000.0], 20               => :even
  [950.0, 1050.0], 20        => :even
  [1060.0], 20               => :slower
  [500.0, 1500.0], 20        => :noisy
  [500.0, 500.0, 1500.0], 12 => :noisy
  [1000.0, 1500.0], 20       => :noisy
  [500.0], min_rounds        => :faster
  [500.0], min_rounds - 1    => :noisy
  [1000.0], min_rounds       => :even
  [1000.0], min_rounds - 1   => :noisy
}

test "a few interrupted rounds don't hide the answer" {
  expect outcome([800.0, 800.0, 800.0, 800.0, 800.0, 9000.0], 24) == :faster
  expect outcome([1000.0, 1000.0, 1000.0, 1000.0, 1000.0, 9000.0], 24) == :even
}

test "a busy moment that slows both methods isn't noise" {
  contest = Contest(repeating([1000.0, 4000.0]), repeating([500.0, 2000.0]))
  expect contest.score() == Score { outcome: :faster, speedup: 2.0 }
}

test "calls that are too short for the clock prove nothing" {
  expect against_1000_ns([each(0.0, 1.5)]).score() == Score { outcome: :noisy, speedup: none }
}

test "rounds stay paired when a method was stopped early" {
  var contest = Contest(repeating([1000.0], 7), repeating([500.0], 3))
  contest.pool(Contest(repeating([200.0], 3), repeating([100.0], 9)))
  expect contest.score() == Score { outcome: :faster, speedup: 2.0 }
}

test "runs that contradict each other are noise" {
  var contest = against_1000_ns([700.0])
  contest.pool(against_1000_ns([1300.0]))
  expect contest.score().outcome == :noisy
}

test "a disputed loss is noise, but is still known to be a loss" {
  score = overall_score([against_1000_ns([1250.0], 60), against_1000_ns([800.0], 6)])
  expect score.outcome == :noisy and score.pooled.outcome == :slower
  expect overall_score([against_1000_ns([1250.0, 2500.0, 500.0], 6)]).pooled.outcome == :noisy
}

test "a method is only faster if it won most rounds" (schoolbook: Times, rival: Times) {
  rounds = min(schoolbook.rounds_ns.size, rival.rounds_ns.size)
  wins = List.filled_by(rounds, i => rival.rounds_ns[i] < schoolbook.rounds_ns[i]).count(won => won)
  expect Contest(schoolbook, rival).score().outcome != :faster or (wins >= 6 and 2 * wins > rounds)
}

// The chance that a fair coin falls the same way at least this often, whichever way that is.
fn chance_of(wins: Int, rounds: Int) -> F64 {
  var ways = 1.0, total = 0.0
  for losses in 0..=rounds - wins {
    total += ways
    ways = ways * F64(rounds - losses) / F64(losses + 1)
  }

  2.0 * total / F64(2).powi(rounds)
}

// The outcome that README.md describes, from each round's speedup, with some wins to spare.
fn plain_outcome(speedups: [F64], spare: Int) -> Outcome {
  (sorted, rounds) = (speedups.sorted(), speedups.size)
  median = (sorted[(rounds - 1) / 2] + sorted[rounds / 2]) / 2.0
  if median > 1.05 and chance_of(sorted.count(speedup => speedup > 1.0) - spare, rounds) < 0.04 {
    return :faster
  }

  if median < 1.0 / 1.05
      and chance_of(sorted.count(speedup => speedup < 1.0) - spare, rounds) < 0.04 {
    return :slower
  }

  outliers = (F64(rounds) / 2.0 - F64(rounds).sqrt()).floor().to_int_clamped(-1, rounds)
  is_close = rounds >= 6 and sorted[outliers] > 1.0 / 1.1 and sorted[rounds - 1 - outliers] < 1.1
  if is_close { :even } else { :noisy }
}

test "the outcome is the one described, for every mix of two speeds" {
  times = [500.0, 920.0, 970.0, 1000.0, 1030.0, 1080.0, 2000.0]
  (first, second) = (times[each(0..times.size)], times[each(0..times.size)])
  for rounds in List.filled_by(40, i => i + 1) + [100] {
    for count in 0..=rounds {
      pattern = List.filled_by(rounds, round => if round < count { first } else { second })
      (found, speedups) = (outcome(pattern, rounds), pattern.map(ns => 1000.0 / ns))

      // The library only estimates the chance. From 23 rounds it may want one more win, never
      // fewer.
      expect found == plain_outcome(speedups, spare: 0)
        or (rounds >= 23 and found == plain_outcome(speedups, spare: 1))
    }
  }
}
