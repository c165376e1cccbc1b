// Judges each threshold by itself, as one to put in a library.
import ./contest { Outcome }
import ./counts { Count }
import ./karatsuba
import ./method { Method }
import ./summary { SizeSummary }
import ./crossover

pub type Average = F64 where it > 1.0

// Each case but the last rules a threshold out.
pub type Standing =
  | not_tried
  | not_timed(limbs: Count)
  | slower(limbs: Count)
  | not_reliably_faster
  | viable(average: Average, worst: F64)

pub data Candidate { threshold: Int, standing: Standing }

pub fn Candidate.average(self) -> F64? {
  if @standing is :viable(mean, _) { F64(mean) } else { none }
}

// An average comes from logarithms, whose rounding mustn't decide an exact tie.
const rounding = 1.000_000_000_001

pub fn is_above(average: F64, limit: F64) -> Bool { average > limit * rounding }

// Every threshold that has timings, in ascending order.
pub fn judge_all(sizes: [SizeSummary]) -> List<Candidate> {
  claim every candidate in result {
    identical(candidate.standing, judge(sizes, candidate.threshold))
  }

  claim result.map(candidate => candidate.threshold) == summary.thresholds_of(sizes)

  summary.thresholds_of(sizes)
    .map(threshold => Candidate { threshold, standing: judge(sizes, threshold) })
}

pub fn judge(sizes: [SizeSummary], threshold: Int) -> Standing {
  // It's ruled out for the first reason that applies, and only if one does.
  spec is_tried = any size in sizes { Method.hybrid(threshold).splits(size.limbs) }
  spec is_timed = every size in sizes { not is_untimed(size, threshold) }
  spec never_lost = every size in sizes { not is_loss(size, threshold) }
  spec has_answer = crossover.find(outcomes(sizes, threshold)) is not none
  claim (result is :not_tried) == not is_tried
  claim (result is :not_timed(_)) == not is_timed
  claim (result is :slower(_)) == (is_timed and not never_lost)
  claim (result is :viable(_, _))
    == (is_timed and never_lost and has_answer and is_above(average(sizes, threshold), 1.0))
  claim if result is :viable(found, _) { identical(F64(found), average(sizes, threshold)) }
  claim if result is :viable(_, _) { is_safe(sizes, threshold) }

  if not sizes.any(size => karatsuba.recurses(size.limbs, threshold)) { return :not_tried }
  if sizes.first_where(size => is_untimed(size, threshold)) is some(size) {
    return :not_timed(size.limbs)
  }

  if sizes.first_where(size => is_loss(size, threshold)) is some(size) {
    return :slower(size.limbs)
  }

  mean = average(sizes, threshold)
  if crossover.find(outcomes(sizes, threshold)) is none or not is_above(mean, 1.0) {
    return :not_reliably_faster
  }

  :viable(mean, ratios(sizes, threshold).min() else panic("it was timed where it splits"))
}

// What any threshold that's advised has to be. Wherever it splits, it was timed and didn't lose.
// From some size up it won at least twice, more often than it was noisy, and never tied.
pub spec fn is_safe(sizes: [SizeSummary], threshold: Int) -> Bool {
  hybrid = Method.hybrid(threshold)
  never_lost = every size in sizes {
    not hybrid.splits(size.limbs)
      or (size.scores.get(hybrid) is some(score)
        and score.pooled.speedup is not none
        and score.pooled.outcome != :slower
        and not score.most_runs_lost)
  }

  own_outcomes = sizes.map(size => size.split_outcome(threshold))
  never_lost
    and average(sizes, threshold) > 1.0
    and any at in 0..sizes.size { crossover.wins_reliably_from(own_outcomes, at) }
}

fn is_untimed(size: SizeSummary, threshold: Int) -> Bool {
  karatsuba.recurses(size.limbs, threshold) and size.split_score(threshold)?.pooled.speedup is none
}

fn is_loss(size: SizeSummary, threshold: Int) -> Bool {
  size.split_score(threshold) is some(score)
    and (score.pooled.outcome == :slower or score.most_runs_lost)
}

fn outcomes(sizes: [SizeSummary], threshold: Int) -> List<Outcome?> {
  sizes.map(size => size.split_outcome(threshold))
}

fn ratios(sizes: [SizeSummary], threshold: Int) -> List<F64> {
  sizes.filter_map(size => size.split_score(threshold)?.pooled.speedup)
}

// The geometric mean over all the sizes. Where it doesn't split, the ratio is 1, whose logarithm
// adds nothing. A plain product could overflow in a report of many sizes.
pub fn average(sizes: [SizeSummary], threshold: Int) -> F64 {
  (ratios(sizes, threshold).sum(ratio => ratio.ln()) / F64(sizes.size)).exp()
}
