// Chooses among the thresholds that aren't ruled out.
import ./candidates { Candidate, is_above }
import ./counts { Count }
import ./karatsuba

pub type Advice = use(Int) | keep(Int) | change(current: Int, better: Int) | nothing

// How many times its own average the best may be, for a threshold to be advised, or to be kept.
const margin_to_use = 1.01
const margin_to_keep = 1.03

pub fn Advice.advised(self) -> Int? {
  match self {
    :use(threshold) | :keep(threshold) | :change(_, threshold) => threshold
    :nothing => none
  }
}

pub fn Advice.named(self) -> List<Int> {
  match self {
    :use(threshold) | :keep(threshold) => [threshold]
    :change(current, better) => [current, better]
    :nothing => []
  }
}

// `current` is the threshold that's in use, if the user gave one.
pub fn advise(judged: [Candidate], current: Int?) -> Advice {
  claim (result is :nothing)
    == every candidate in judged { candidate.standing is not :viable(_, _) }

  // The current threshold is kept just if it's within 3%.
  claim (result is :keep(_)) == (current is some(used) and is_within(judged, used, 1.03))
  claim if result is :keep(used) | :change(used, _) { current == used }
  claim if result is :use(_) { current is none }

  // Any other that's advised is the largest within 1%.
  claim if result is :use(chosen) | :change(_, chosen) {
    is_within(judged, chosen, 1.01) and every other in judged {
      other.threshold <= chosen or not is_within(judged, other.threshold, 1.01)
    }
  }

  best = best_average(judged) else return :nothing
  chosen = thresholds_near(judged, best, margin_to_use).max() else panic("the best is near itself")
  used = current else return :use(chosen)
  if thresholds_near(judged, best, margin_to_keep).has(used) { return :keep(used) }
  :change(used, chosen)
}

fn thresholds_near(judged: [Candidate], best: F64, margin: F64) -> List<Int> {
  proved require is_best(judged, best)
  claim every threshold: Int {
    result.has(threshold) == is_within(judged, threshold, margin)
  }

  prove every candidate in judged {
    is_near(candidate, best, margin) == keeps_up(judged, candidate, margin)
  } by {
    near_best(judged, candidate, best, margin)
  }

  judged.filter(candidate => is_near(candidate, best, margin)).map(candidate => candidate.threshold)
}

fn is_near(candidate: Candidate, best: F64, margin: F64) -> Bool {
  candidate.average() is some(own) and not is_above(best, own * margin)
}

// To keep up with the best is to keep up with them all.
proof fn near_best(judged: [Candidate], candidate: Candidate, best: F64, margin: F64) {
  require is_best(judged, best)
  claim is_near(candidate, best, margin) == keeps_up(judged, candidate, margin)
}

fn best_average(judged: [Candidate]) -> F64? {
  claim (result is none) == every candidate in judged { candidate.standing is not :viable(_, _) }
  claim if result is some(best) { is_best(judged, best) }

  judged.filter_map(candidate => candidate.average()).max()
}

spec fn is_best(judged: [Candidate], best: F64) -> Bool {
  (any other in judged {
    other.standing is :viable(theirs, _) and identical(F64(theirs), best)
  })
    and every other in judged {
      if other.standing is :viable(theirs, _) { theirs <= best }
    }
}

pub spec fn is_within(judged: [Candidate], threshold: Int, margin: F64) -> Bool {
  any candidate in judged {
    candidate.threshold == threshold and keeps_up(judged, candidate, margin)
  }
}

// It isn't ruled out, and no other that isn't has an average over `margin` times its own, by more
// than rounding.
spec fn keeps_up(judged: [Candidate], candidate: Candidate, margin: F64) -> Bool {
  candidate.standing is :viable(own, _) and every other in judged {
    not (other.standing is :viable(theirs, _) and theirs > own * margin * 1.000_000_000_001)
  }
}

// The first and last thresholds to measure next, unless there's no other that could be better.
pub fn next_range(listed: [Int], advised: Int, largest_size: Count) -> (Int, Int)? {
  claim every threshold: Count {
    if result is some((first, last)) {
      (first <= threshold <= last) == is_worth_trying(listed, advised, largest_size, threshold)
    } else {
      threshold == advised or not is_worth_trying(listed, advised, largest_size, threshold)
    }
  }

  var first = karatsuba.lowest_threshold, last = Int(largest_size)
  for other in listed {
    if other < advised { first = max(first, other + 1) }
    if other > advised { last = min(last, other - 1) }
  }

  if first > last or (first == advised and last == advised) { none } else { (first, last) }
}

// It's from 2 to the largest size, and on the advised one's side of every other that's listed.
spec fn is_worth_trying(listed: [Int], advised: Int, largest_size: Int, threshold: Int) -> Bool {
  2 <= threshold <= largest_size and every other in listed {
    not (threshold <= other < advised or advised < other <= threshold)
  }
}
