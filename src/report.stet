// The text that the user reads.
import unicode
import ./contest { Outcome }
import ./karatsuba
import ./method { Method }
import ./summary { SizeSummary }

const legend = """
  Each ratio is how many times as fast as schoolbook a method was. t=N is the hybrid with
  threshold N, and is in parentheses where the operands are too short for it to recurse.
  """

pub fn text(sizes: [SizeSummary]) -> Text {
  "{grid(sizes)}\n{legend}\n\n{conclusion(sizes)}\n{noise_warning(sizes)}"
}

fn grid(sizes: [SizeSummary]) -> Text {
  thresholds = thresholds_of(sizes)
  var heading: List<Text> = ["limbs", "schoolbook", "Karatsuba"]
  heading.append(thresholds.map(threshold => "t={threshold} "))
  alignments = List.filled(heading.size, unicode.Align.right)
  heading.push("recursion")

  var rows: List<List<Text>> = [heading]
  for size in sizes {
    var row: List<Text> = [
      "{size.limbs}",
      "{size.schoolbook_ns.to_fixed(0)} ns",
      ratio(size, :karatsuba),
    ]
    row.append(thresholds.map(threshold => hybrid_cell(size, threshold)))
    row.push(describe(size.recursion()))
    rows.push(row)
  }

  unicode.format_table(rows, alignments)
}

fn thresholds_of(sizes: [SizeSummary]) -> List<Int> {
  var thresholds = Set<Int>()
  for size in sizes {
    for method, _ in size.scores {
      if method is :hybrid(threshold) { thresholds.add(threshold) }
    }
  }

  thresholds.keys().sorted()
}

// A cell without parentheses ends in a space, so that the digits of a column line up.
fn hybrid_cell(size: SizeSummary, threshold: Int) -> Text {
  cell = ratio(size, :hybrid(threshold))
  if karatsuba.recurses(size.limbs, threshold) { "{cell} " } else { "({cell})" }
}

fn ratio(size: SizeSummary, method: Method) -> Text {
  score = size.scores.get(method) else return "-"
  if score.speedup is some(speedup) { speedup.to_fixed(2) } else { "?" }
}

fn describe(outcome: Outcome?) -> Str {
  match outcome {
    some(:faster) => "faster"
    some(:slower) => "slower"
    some(:even) => "even"
    some(:noisy) => "TOO NOISY"
    none => "not tried"
  }
}

pub fn conclusion(sizes: [SizeSummary]) -> Text {
  outcomes = sizes.map(size => size.recursion())
  at = summary.crossover(outcomes)
    else return "No size was found from which recursion is reliably faster."

  found = "Recursion is reliably faster from {sizes[at].limbs} limbs."
  is_lowest_tried = outcomes[..at].all(outcome => outcome is none)
  if is_lowest_tried { "{found} It wasn't tried on fewer, so it may pay sooner." } else { found }
}

pub fn noise_warning(sizes: [SizeSummary]) -> Text {
  noisy =
    sizes.filter_map(size => if size.recursion() is some(:noisy) { "{size.limbs}" } else { none })
  if noisy.is_empty() { return "" }
  "The timings were too noisy to tell at {noisy.join(", ")} limbs. Try more time or more rounds.\n"
}
