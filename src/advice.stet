// Chooses among the thresholds that aren't ruled out.
import ./candidates { Candidate, is_above }
import ./counts { Count }
import ./karatsuba

pub type Advice = use(threshold: Int) | nothing

// How many times its own average the best may be, for a threshold to be advised.
const margin_to_use = 1.01

pub fn Advice.advised(self) -> Int? {
  match self {
    :use(threshold) => threshold
    :nothing => none
  }
}

pub fn advise(judged: [Candidate]) -> Advice {
  claim (result is :nothing)
    == every candidate in judged { candidate.standing is not :viable(_, _) }

  // It advises the largest threshold that's within 1%.
  claim if result is :use(chosen) {
    any candidate in judged {
      candidate.threshold == chosen and is_within(judged, candidate, 1.01)
    }
  }

  claim if result is :use(chosen) {
    every candidate in judged {
      candidate.threshold <= chosen or not is_within(judged, candidate, 1.01)
    }
  }

  best = judged.filter_map(candidate => candidate.average()).max() else return :nothing
  close = thresholds_near(judged, best, margin_to_use)
  :use(close.max() else panic("the best is near itself"))
}

fn thresholds_near(judged: [Candidate], best: F64, margin: F64) -> List<Int> {
  judged
    .filter(candidate => candidate.average() is some(own) and not is_above(best, own * margin))
    .map(candidate => candidate.threshold)
}

// It isn't ruled out, and no other that isn't has an average over `margin` times its own.
pub spec fn is_within(judged: [Candidate], candidate: Candidate, margin: F64) -> Bool {
  candidate.standing is :viable(own, _) and every other in judged {
    other.standing is not :viable(_, _)
      or (other.standing is :viable(theirs, _) and not is_above(theirs, own * margin))
  }
}

// The first and last thresholds to measure next, unless there's no other that could be better.
pub fn next_range(listed: [Int], advised: Int, largest_size: Count) -> (Int, Int)? {
  claim every threshold: Count {
    if result is some((first, last)) {
      (first <= threshold <= last) == is_worth_trying(listed, advised, largest_size, threshold)
    } else {
      threshold == advised or not is_worth_trying(listed, advised, largest_size, threshold)
    }
  }

  var first = karatsuba.lowest_threshold, last = Int(largest_size)
  for other in listed {
    if other < advised { first = max(first, other + 1) }
    if other > advised { last = min(last, other - 1) }
  }

  if first > last or (first == advised and last == advised) { none } else { (first, last) }
}

// It's from 2 to the largest size, and on the advised one's side of every other that's listed.
spec fn is_worth_trying(listed: [Int], advised: Int, largest_size: Int, threshold: Int) -> Bool {
  2 <= threshold <= largest_size and every other in listed {
    not (threshold <= other < advised or advised < other <= threshold)
  }
}
