import ./contest { OverallScore, Score }
import ./made_up { row }
import ./runs { Row, Run }

fn summary_of(rows: [Row]) -> List<SizeSummary> { summary.summarize([Run { seed: 0, rows }]) }

test "a report has every kind of row" {
  sizes = summary_of([
    row(4, [(8, [1000.0]), (16, [0.0])]),
    row(8, [(8, [2000.0]), (16, [500.0])]),
    row(12, [(8, [1010.0]), (16, [1000.0])]),
    row(16, [(8, [1250.0]), (16, [500.0, 2000.0])]),
    row(20, [(8, [1250.0]), (16, [800.0])]),
    row(24, [(16, [500.0])]),
  ])

  expected = """
    limbs  schoolbook  Karatsuba    t=8    t=16   recursion
        4     1000 ns       0.50  (1.00)     (?)  not tried
        8     1000 ns       0.50   0.50   (2.00)  slower
       12     1000 ns       0.50   0.99   (1.00)  even
       16     1000 ns       0.50   0.80    1.25   TOO NOISY
       20     1000 ns       0.50   0.80    1.25   faster
       24     1000 ns       0.50      -    2.00   faster

    {legend}

    Recursion is reliably faster from 20 limbs.
    The timings were too noisy to tell at 16 limbs. Try more time or more rounds.

    """
  expect text(sizes) == expected
}

test "the conclusion says when the crossover may be outside what was tried" {
  rows = [row(16, [(32, [1000.0])]), row(32, [(32, [500.0])]), row(48, [(32, [500.0])])]
  expect conclusion(summary_of(rows))
    == "Recursion is reliably faster from 32 limbs. It wasn't tried on fewer, so it may pay sooner."
  expect conclusion(summary_of([row(8, [(8, [2000.0])])]))
    == "No size was found from which recursion is reliably faster."
}

// The conclusion that README.md describes, where the size at position i has i + 2 limbs.
fn plain_conclusion(verdicts: [Outcome?]) -> Text {
  unbeaten = List.filled_by(verdicts.size, at => at).filter(at => {
    verdicts[at] == :faster and not verdicts[at..].has(:even) and not verdicts[at..].has(:slower)
  })

  for at in unbeaten {
    wins = verdicts[at..].count(verdict => verdict == :faster)
    if wins < 2 or wins <= verdicts[at..].count(verdict => verdict == :noisy) { continue }
    answer = "Recursion is reliably faster from {at + 2} limbs."
    if verdicts[..at].any(verdict => verdict is not none) { return answer }
    return "{answer} It wasn't tried on fewer, so it may pay sooner."
  }

  none_found = "No size was found from which recursion is reliably faster."
  at = unbeaten.first() else return none_found
  "{none_found} The win at {at + 2} limbs may be luck, so measure again with more sizes."
}

fn size_with(limbs: Count, verdict: Outcome?) -> SizeSummary {
  var scores = Map<Method, OverallScore>()
  if verdict is some(outcome) {
    pooled = Score { outcome, speedup: none }
    scores[:hybrid(2)] = OverallScore { pooled, outcome, most_runs_lost: false }
  }

  SizeSummary { limbs, schoolbook_ns: 1000.0, scores }
}

test "the conclusion is the one described, for all the verdicts of up to seven sizes" {
  choices: List<Outcome?> = [none, :faster, :noisy, :even, :slower]
  count = each(0..=7)
  for code in 0..choices.size.pow(count) {
    verdicts = List.filled_by(count, at => choices[code / choices.size.pow(at) % choices.size])
    sizes = List.filled_by(count, at => size_with(at + 2, verdicts[at]))
    expect (verdicts, conclusion(sizes)) == (verdicts, plain_conclusion(verdicts))
  }
}
