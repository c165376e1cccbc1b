// Finds the size at which recursion starts to pay.
import ./contest { Outcome }

// Where recursion starts to win reliably, as a position among the outcomes of ascending sizes.
pub fn find(outcomes: [Outcome?]) -> Int? {
  claim if result is some(at) { 0 <= at < outcomes.size and wins_reliably_from(outcomes, at) }

  // No smaller size would do, and if there's no answer then no size would.
  claim every at in 0..(result else outcomes.size) { not wins_reliably_from(outcomes, at) }

  lowest = try first_unbeaten_win(outcomes)
  var found: Int? = none, wins = 0, unclear = 0
  for at in reverse lowest..outcomes.size {
    invariant wins == outcomes[at..].count(outcome => outcome is some(:faster))
    invariant unclear == outcomes[at..].count(outcome => outcome is some(:noisy))
    invariant every later in at..(found else outcomes.size) {
      not wins_reliably_from(outcomes, later)
    }

    if outcomes[at] is some(:noisy) { unclear += 1 }
    if outcomes[at] is some(:faster) {
      wins += 1
      if wins >= 2 and wins > unclear { found = at }
    }
  }

  found
}

// The first position at which recursion won, with no tie or loss at any larger size. A report tries
// many sizes and thresholds, so this alone may be luck.
pub fn first_unbeaten_win(outcomes: [Outcome?]) -> Int? {
  claim if result is some(at) { 0 <= at < outcomes.size and wins_from(outcomes, at) }
  claim every at in 0..(result else outcomes.size) { not wins_from(outcomes, at) }

  var found: Int? = none
  for at in reverse 0..outcomes.size {
    match outcomes[at] {
      some(:faster) => found = at
      some(:slower) | some(:even) => break
      some(:noisy) | none => {}
    }
  }

  found
}

spec fn wins_from(outcomes: [Outcome?], at: Int) -> Bool {
  require 0 <= at < outcomes.size

  outcomes[at] is some(:faster)
    and every later in at..outcomes.size { outcomes[later] is not some(:slower | :even) }
}

pub spec fn wins_reliably_from(outcomes: [Outcome?], at: Int) -> Bool {
  require 0 <= at < outcomes.size

  wins = outcomes[at..].count(outcome => outcome is some(:faster))
  unclear = outcomes[at..].count(outcome => outcome is some(:noisy))
  wins_from(outcomes, at) and wins >= 2 and wins > unclear
}
