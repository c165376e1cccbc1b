// Decides whether a method beat schoolbook at one size.
import ./runs { Times }

// With fewer rounds, even a method that won them all could have done so by chance.
pub const min_rounds = 6

// Two methods are even if neither can be more than this many times as fast as the other.
const even_ratio = 1.1

// The two methods' rounds, in pairs that were timed together.
pub type Contest { schoolbook: Times, rival: Times }
  where schoolbook.rounds_ns.size == rival.rounds_ns.size

// One round's two times, as bits so that claims can compare them exactly.
spec data Round { schoolbook: u64, rival: u64 }

// The rounds in which both methods were timed.
spec fn paired(schoolbook: Times, rival: Times) -> [Round] {
  range_list(0, min(schoolbook.rounds_ns.size, rival.rounds_ns.size)).map(round => Round {
    schoolbook: schoolbook.rounds_ns[round].bits(),
    rival: rival.rounds_ns[round].bits(),
  })
}

spec fn Contest.rounds(self) -> [Round] { paired(@schoolbook, @rival) }

pub type Outcome = faster | slower | even | noisy

// The result of one contest. `speedup` is how many times as fast the rival was, unless the calls
// were too short to time.
pub data Score { outcome: Outcome, speedup: F64? }

// The result of a method's contests in all the runs.
pub data OverallScore {
  pooled: Score,         // the score of all the runs' rounds together
  outcome: Outcome,      // the pooled outcome, or noise if the runs dispute that
  most_runs_lost: Bool,  // whether over half of the runs, each judged alone, found the rival slower
}

// A slow method may have been stopped early. The other's later rounds then have no partner.
pub fn Contest.new(schoolbook: Times, rival: Times) -> Contest {
  claim result.rounds() == paired(schoolbook, rival)

  rounds = min(schoolbook.rounds_ns.size, rival.rounds_ns.size)
  Contest { schoolbook: schoolbook.first_rounds(rounds), rival: rival.first_rounds(rounds) }
}

// Adds the rounds of another run.
fn Contest.pool(edit self, other: Contest) {
  claim @rounds() == (old self).rounds() + other.rounds()

  @schoolbook.pool(other.schoolbook)
  @rival.pool(other.rival)
}

pub fn Contest.score(self) -> Score {
  // A win or a loss is the timing library's finding. All else is noise, unless it's shown to be
  // even.
  spec comparison = @rival.to_case().compare(@schoolbook.to_case())
  claim (result.outcome == :faster) == (comparison is :faster(_))
  claim (result.outcome == :slower) == (comparison is :slower(_))
  claim (result.outcome == :even) == (comparison is :inconclusive(_) and @is_even())

  // A few lucky rounds never settle anything.
  claim if @rival.rounds_ns.size < min_rounds { result.outcome == :noisy }

  match @rival.to_case().compare(@schoolbook.to_case()) {
    :faster(speedup) => Score { outcome: :faster, speedup }
    :slower(speedup) => Score { outcome: :slower, speedup }
    :inconclusive(speedup) => Score { outcome: if @is_even() { :even } else { :noisy }, speedup }
    :too_short => Score { outcome: :noisy, speedup: none }
  }
}

// One method's contest at one size, in each run that has one.
pub type Contests = List<Contest> where it.size >= 1

// In the pooled rounds, a long run could outvote many short ones. So each run is also judged alone,
// and a win or a loss that the runs dispute is only noise.
pub fn overall_score(each_run: Contests) -> OverallScore {
  spec together = pooled(each_run).score().outcome
  spec won = runs_with(:faster, each_run)
  spec lost = runs_with(:slower, each_run)
  claim result.pooled.outcome == together
  claim (result.outcome == :faster) == (together == :faster and (lost == 0 or won > lost))
  claim (result.outcome == :slower) == (together == :slower and (won == 0 or lost > won))
  claim (result.outcome == :even) == (together == :even)
  claim result.most_runs_lost == are_mostly_losses(each_run)

  score = pooled(each_run).score()
  (wins, losses) = wins_and_losses(each_run, score)
  is_disputed = match score.outcome {
    :faster => losses >= 1 and losses >= wins
    :slower => wins >= 1 and wins >= losses
    :even | :noisy => false
  }

  OverallScore {
    pooled: score,
    outcome: if is_disputed { :noisy } else { score.outcome },
    most_runs_lost: 2 * losses > each_run.size,
  }
}

// Judges each run alone. With only one, that's the pooled score, which saves judging it again.
fn wins_and_losses(each_run: Contests, together: Score) -> (Int, Int) {
  proved require if each_run.size == 1 { together.outcome == each_run[0].score().outcome }
  claim result.0 == runs_with(:faster, each_run), result.1 == runs_with(:slower, each_run)

  if each_run.size == 1 {
    return (Int(together.outcome == :faster), Int(together.outcome == :slower))
  }

  alone = each_run.map(run => run.score().outcome)
  (alone.count(outcome => outcome == :faster), alone.count(outcome => outcome == :slower))
}

// How many of the runs had this outcome, each judged alone.
pub spec fn runs_with(wanted: Outcome, each_run: [Contest]) -> Int {
  each_run.map(run => run.score().outcome).count(outcome => outcome == wanted)
}

pub spec fn are_mostly_losses(each_run: [Contest]) -> Bool {
  2 * runs_with(:slower, each_run) > each_run.size
}

fn pooled(each_run: Contests) -> Contest {
  claim result.rounds() == each_run.flat_map(contest => contest.rounds())
  claim if each_run.size == 1 { identical(result, each_run[0]) }

  var all = each_run[0]
  for at in 1..each_run.size { all.pool(each_run[at]) }
  all
}

// Tells a tie from noise. Of n ratios in order, those within sqrt(n) places of the middle span a
// confidence interval of about 95% for their median. It narrows as rounds are added.
fn Contest.is_even(self) -> Bool {
  // Scattered rounds aren't a tie: fewer than half may be too fast, and fewer than half too slow.
  claim if result {
    2 * clear_wins(@rival, @schoolbook, @rival.rounds_ns.size) < @rival.rounds_ns.size
  }

  claim if result {
    2 * clear_wins(@schoolbook, @rival, @rival.rounds_ns.size) < @rival.rounds_ns.size
  }

  rounds = @rival.rounds_ns.size
  if rounds < min_rounds { return false }

  var too_fast = 0, too_slow = 0
  for round, rival_ns in @rival.rounds_ns {
    invariant too_fast == clear_wins(@rival, @schoolbook, round)
    invariant too_slow == clear_wins(@schoolbook, @rival, round)

    if rival_ns * even_ratio <= @schoolbook.rounds_ns[round] { too_fast += 1 }
    if rival_ns >= @schoolbook.rounds_ns[round] * even_ratio { too_slow += 1 }
  }

  // This is twice the distance from the middle, and is compared by its square.
  margin = i128(rounds - 2 * max(too_fast, too_slow))
  margin > 0 and margin * margin >= 4 * rounds
}

// How many of the first `rounds` one method won by too much for the two to be even.
spec fn clear_wins(winner: Times, loser: Times, rounds: Int) -> Int {
  require 0 <= rounds <= min(winner.rounds_ns.size, loser.rounds_ns.size)

  range_list(0, rounds)
    .count(round => winner.rounds_ns[round] * even_ratio <= loser.rounds_ns[round])
}
