import ./made_up { repeating }

fn against_100_ns(pattern: [F64], rounds: Size = 20) -> Contest {
  Contest(repeating([100.0], rounds), repeating(pattern, rounds))
}

fn outcome(pattern: [F64], rounds: Size) -> Outcome {
  against_100_ns(pattern, rounds).score().outcome
}

test outcome {
  [80.0], 20              => :faster
  [94.0], 20              => :faster
  [96.0], 20              => :even
  [100.0], 20             => :even
  [95.0, 105.0], 20       => :even
  [106.0], 20             => :slower
  [50.0, 150.0], 20       => :noisy
  [50.0, 50.0, 150.0], 12 => :noisy
  [100.0, 150.0], 20      => :noisy
  [50.0], min_rounds      => :faster
  [50.0], min_rounds - 1  => :noisy
  [100.0], min_rounds     => :even
  [100.0], min_rounds - 1 => :noisy
}

test "a few interrupted rounds don't hide the answer" {
  expect outcome([80.0, 80.0, 80.0, 80.0, 80.0, 900.0], 24) == :faster
  expect outcome([100.0, 100.0, 100.0, 100.0, 100.0, 900.0], 24) == :even
}

test "a busy moment that slows both methods isn't noise" {
  contest = Contest(repeating([100.0, 400.0]), repeating([50.0, 200.0]))
  expect contest.score() == Score { outcome: :faster, speedup: 2.0 }
}

test "calls that are too short for the clock prove nothing" {
  expect against_100_ns([each(0.0, 1.5)]).score() == Score { outcome: :noisy, speedup: none }
}

test "rounds stay paired when a method was stopped early" {
  var contest = Contest(repeating([100.0], 7), repeating([50.0], 3))
  contest.pool(Contest(repeating([20.0], 3), repeating([10.0], 9)))
  expect contest.score() == Score { outcome: :faster, speedup: 2.0 }
}

test "runs that contradict each other are noise" {
  var contest = against_100_ns([70.0])
  contest.pool(against_100_ns([130.0]))
  expect contest.score().outcome == :noisy
}

test "a method is only faster if it won most rounds" (schoolbook: Times, rival: Times) {
  rounds = min(schoolbook.rounds_ns.size, rival.rounds_ns.size)
  wins = List.filled_by(rounds, i => rival.rounds_ns[i] < schoolbook.rounds_ns[i]).count(won => won)
  expect Contest(schoolbook, rival).score().outcome != :faster or (wins >= 6 and 2 * wins > rounds)
}
