// The text that the user reads.
import unicode
import ./contest { Outcome }
import ./counts { Count }
import ./karatsuba
import ./method { Method }
import ./summary { SizeSummary }
import ./crossover

const legend = """
  Each ratio is how many times as fast as schoolbook a method was. t=N is the hybrid with
  threshold N, and is in parentheses where the operands are too short for it to recurse.
  """

const no_answer = "No size was found from which recursion is reliably faster."

pub fn text(sizes: [SizeSummary]) -> Text {
  claim result.ends_with("{conclusion(sizes)}\n{as_line(noise_warning(sizes))}")

  "{grid(sizes)}\n{legend}\n\n{conclusion(sizes)}\n{as_line(noise_warning(sizes))}"
}

fn grid(sizes: [SizeSummary]) -> Text {
  thresholds = summary.thresholds_of(sizes)
  var heading: List<Text> = ["limbs", "schoolbook", "Karatsuba"]
  heading.append(thresholds.map(threshold => "t={threshold} "))
  alignments = List.filled(heading.size, unicode.Align.right)
  heading.push("recursion")

  var rows: List<List<Text>> = [heading]
  for size in sizes {
    var row: List<Text> = [
      "{size.limbs}",
      "{size.schoolbook_ns.to_fixed(0)} ns",
      ratio(size, :karatsuba),
    ]
    row.append(thresholds.map(threshold => hybrid_cell(size, threshold)))
    row.push(describe(size.verdict()))
    rows.push(row)
  }

  unicode.format_table(rows, alignments)
}

// A cell without parentheses ends in a space, so that the digits of a column line up.
fn hybrid_cell(size: SizeSummary, threshold: Int) -> Text {
  cell = ratio(size, :hybrid(threshold))
  if karatsuba.recurses(size.limbs, threshold) { "{cell} " } else { "({cell})" }
}

fn ratio(size: SizeSummary, method: Method) -> Text {
  score = size.scores.get(method) else return "-"
  if score.pooled.speedup is some(speedup) { speedup.to_fixed(2) } else { "?" }
}

fn describe(verdict: Outcome?) -> Str {
  claim (result == "faster") == (verdict is some(:faster))
  claim (result == "TOO NOISY") == (verdict is some(:noisy))

  match verdict {
    some(:faster) => "faster"
    some(:slower) => "slower"
    some(:even) => "even"
    some(:noisy) => "TOO NOISY"
    none => "not tried"
  }
}

pub fn conclusion(sizes: [SizeSummary]) -> Text {
  spec answer = crossover.find(sizes.map(size => size.verdict()))
  spec first_win = crossover.first_unbeaten_win(sizes.map(size => size.verdict()))

  // It gives an answer just where there is one, and a hybrid that splits was faster at that size.
  claim result.starts_with(no_answer) == (answer is none)
  claim if answer is some(at) {
    sizes[at].has_split(:faster)
      and result.starts_with("Recursion is reliably faster from {sizes[at].limbs} limbs.")
  }

  // An answer never rests on one size, or on sizes that were noisy as often as they were faster.
  claim if answer is some(at) {
    wins = sizes[at..].count(size => size.has_split(:faster))
    unclear = sizes[at..].count(size => size.has_split(:noisy) and not size.has_split(:faster))
    wins >= 2 and wins > unclear
  }

  // With no answer, it names the first unbeaten win as possible luck, and otherwise no size at all.
  claim (result == no_answer) == (first_win is none)
  claim if answer is none and first_win is some(at) {
    result.starts_with("{no_answer} The win at {sizes[at].limbs} limbs may be luck")
  }

  verdicts = sizes.map(size => size.verdict())
  at = crossover.find(verdicts) else {
    win = sizes[crossover.first_unbeaten_win(verdicts) else return no_answer]
    return "{no_answer} The win at {win.limbs} limbs may be luck, so measure again with more sizes."
  }

  proof verdict_counts(sizes[at..], verdicts[at..])
  found = "Recursion is reliably faster from {sizes[at].limbs} limbs."
  is_lowest_tried = verdicts[..at].all(verdict => verdict is none)
  if is_lowest_tried { "{found} It wasn't tried on fewer, so it may pay sooner." } else { found }
}

// Counting the sizes' verdicts is counting what their hybrids did.
proof fn verdict_counts(sizes: [SizeSummary], verdicts: [Outcome?]) {
  require verdicts.size == sizes.size, every at, size in sizes { verdicts[at] == size.verdict() }
  claim verdicts.count(verdict => verdict is some(:faster))
    == sizes.count(size => size.has_split(:faster))
  claim verdicts.count(verdict => verdict is some(:noisy))
    == sizes.count(size => size.has_split(:noisy) and not size.has_split(:faster))

  if sizes.size > 0 { verdict_counts(sizes[1..], verdicts[1..]) }
}

// Noise in one of the `named` thresholds counts even at a size where another was faster.
pub fn noise_warning(sizes: [SizeSummary], named: [Int] = []) -> Text? {
  // It lists the sizes that were too noisy to tell, if there are any.
  claim (result is none) == noisy_sizes(sizes, named).is_empty()
  claim if result is some(warning) {
    warning.starts_with(
      "The timings were too noisy to tell at {listed(noisy_sizes(sizes, named))} limbs."
    )
  }

  noisy = noisy_sizes(sizes, named)
  if noisy.is_empty() { return none }
  "The timings were too noisy to tell at {listed(noisy)} limbs. Try more time or more rounds."
}

pub fn as_line(sentence: Text?) -> Text {
  claim result == if sentence is some(words) { words + "\n" } else { "" }

  words = sentence else return ""
  "{words}\n"
}

fn noisy_sizes(sizes: [SizeSummary], named: [Int]) -> List<Count> {
  claim every limbs: Count {
    result.has(limbs) == any size in sizes {
      size.limbs == limbs
        and ((size.has_split(:noisy) and not size.has_split(:faster))
          or any threshold in named { size.split_outcome(threshold) is some(:noisy) })
    }
  }

  sizes.filter_map(size => {
    is_noisy = size.verdict() is some(:noisy)
      or named.any(threshold => size.split_outcome(threshold) is some(:noisy))
    if is_noisy { size.limbs } else { none }
  })
}

fn listed(counts: [Count]) -> Text { counts.map(count => "{count}").join(", ") }
