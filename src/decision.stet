// The rules of `recommend`, from the runs and its options to the advice.
import ./advice { Advice }
import ./candidates { Candidate }
import ./counts { Counts }
import ./method { Method }
import ./runs { Run }
import ./summary { SizeSummary }

// The sizes that matter, how each threshold stands at them, and the advice that follows.
pub data Decision { sizes: List<SizeSummary>, judged: List<Candidate>, chosen: Advice }

// An option names something that wasn't measured.
pub data Refusal { message: Text }

// `wanted` and `current` are the options --sizes and --current.
pub fn decide(take all_runs: List<Run>, wanted: Counts?, current: Text?) -> Decision {
  // The advice is that of `advise`, and is sound for the runs that were pooled.
  claim if succeeds {
    last summary.summarize(counted) returned found
      and last advice.advise returned given
      and identical(result.sizes, found)
      and result.chosen == given
      and is_sound(counted, found, given)
  }

  // No part of --sizes is ignored: each names a size at which the thresholds were judged.
  claim if succeeds and wanted is some(named) {
    named.are_covered_by(result.sizes.map(size => size.limbs))
  }

  if wanted is some(named) { all_runs = all_runs.map(run => run.only(named)) }

  // Runs that differed only at other sizes are now the same run.
  distinct = runs.distinct(all_runs)
  sizes = summary.summarize(distinct)

  // This links the rule about most runs to the scores that `judge` goes by, and shortens the proof.
  prove every size in sizes {
    every method, score in size.scores {
      score.most_runs_lost == summary.most_runs_lost(distinct, size.limbs, method)
    }
  }

  if wanted is some(named) { check_measured(named, sizes) }

  judged = candidates.judge_all(sizes)
  chosen = advice.advise(judged, current.map(written => current_threshold(written, judged)))
  Decision { sizes, judged, chosen }
}

// A threshold that's advised is safe, and is within 1%, or 3% if it's kept. However long the other
// runs were, most never found it slower where it splits.
spec fn is_sound(counted: [Run], sizes: [SizeSummary], given: Advice) -> Bool {
  threshold = given.advised() else return true
  margin = if given is :keep(_) { 1.03 } else { 1.01 }
  candidates.is_safe(sizes, threshold)
    and advice.is_within(candidates.judge_all(sizes), threshold, margin)
    and every size in sizes {
      not Method.hybrid(threshold).splits(size.limbs)
        or not summary.most_runs_lost(counted, size.limbs, :hybrid(threshold))
    }
}

// The advice could be wrong at a size that matters but wasn't measured.
fn check_measured(wanted: Counts, sizes: [SizeSummary]) {
  if wanted.first_uncovered(sizes.map(size => size.limbs)) is some(part) {
    fail Refusal { message: "--sizes names {part}, which no report has" }
  }
}

// Without its timings, there's no telling whether the threshold in use should change.
fn current_threshold(written: Str, judged: [Candidate]) -> Int {
  current = judged.first_where(candidate => candidate.threshold == written.to_int())
    else fail Refusal { message: "--current {written} isn't one of the thresholds that were timed" }

  if current.standing is :not_timed(limbs) {
    fail Refusal { message: "--current {written} wasn't timed at {limbs} limbs" }
  }

  current.threshold
}
