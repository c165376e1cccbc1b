// A slow, plain `recommend`, from README.md's words. It shares only the outcome of a set of rounds
// with the real one.
import ./contest { Contest, Outcome }
import ./runs { Run, Times }

// One cell of the table.
data Cell { limbs: Int, ratio: F64?, is_slower: Bool, outcome: Outcome }

data Column { threshold: Int, cells: List<Cell>, problem: Text?, average: F64, worst: F64 }

fn joined(parts: [Times]) -> Times {
  Times {
    rounds_ns: parts.flat_map(times => times.rounds_ns),
    overhead_ns: parts.map(times => times.overhead_ns).max() else 0.0,
  }
}

fn cell(all_runs: [Run], limbs: Int, threshold: Int) -> Cell? {
  var schoolbook = List<Times>(), rival = List<Times>(), alone = List<Outcome>()
  for row in all_runs.flat_map(run => run.rows).filter(row => row.limbs == limbs) {
    for hybrid in row.hybrids.filter(hybrid => hybrid.threshold == threshold) {
      schoolbook.push(row.schoolbook)
      rival.push(hybrid.times)
      alone.push(Contest(row.schoolbook, hybrid.times).score().outcome)
    }
  }

  if alone.is_empty() { return none }
  score = Contest(joined(schoolbook), joined(rival)).score()
  (wins, losses) = (alone.count(each => each == :faster), alone.count(each => each == :slower))
  is_disputed = (score.outcome == :faster and losses >= max(wins, 1))
    or (score.outcome == :slower and wins >= max(losses, 1))
  outcome: Outcome = if is_disputed { :noisy } else { score.outcome }
  is_slower = score.outcome == :slower or losses > alone.size - losses
  Cell { limbs, ratio: score.speedup, is_slower, outcome }
}

fn has_answer(cells: [Cell]) -> Bool {
  List.filled_by(cells.size, at => at).any(at => {
    wins = cells[at..].count(each => each.outcome == :faster)
    noisy = cells[at..].count(each => each.outcome == :noisy)
    cells[at].outcome == :faster and wins + noisy == cells.size - at and wins >= 2 and wins > noisy
  })
}

fn column(all_runs: [Run], sizes: [Int], threshold: Int) -> Column {
  split = sizes.filter(limbs => limbs >= threshold and limbs >= 2)
  cells = split.filter_map(limbs => cell(all_runs, limbs, threshold))
  ratios = cells.filter_map(each => each.ratio)
  var product = 1.0
  for ratio in ratios { product *= ratio }
  average = product.pow(1.0 / F64(sizes.size))

  untimed = split.filter(limbs => cell(all_runs, limbs, threshold)?.ratio is none)
  lost = cells.filter(each => each.is_slower)
  var problems = List<Text>()
  if split.is_empty() { problems.push("not tried") }
  for limbs in untimed { problems.push("not timed at {limbs} limbs") }
  for each in lost { problems.push("slower at {each.limbs} limbs") }
  if not (has_answer(cells) and average > 1.0) { problems.push("not reliably faster") }
  Column { threshold, cells, problem: problems.first(), average, worst: ratios.min() else 0.0 }
}

fn within(columns: [Column], percent: F64) -> List<Int> {
  left = columns.filter(each => each.problem is none)
  left
    .filter(own => left.all(other => other.average <= own.average * (1.0 + percent / 100.0)))
    .map(own => own.threshold)
}

// What's between two commas of `--sizes`, and the sizes that it names.
pub data Part { written: Text, sizes: List<Int> }

pub fn first_unmeasured(given: [Run], wanted: [Part]) -> Part? {
  rows = given.flat_map(run => run.rows)
  wanted.first_where(part => not rows.any(row => part.sizes.has(row.limbs)))
}

// The output and the exit code. Each method of a row has to have equally many rounds. `wanted` is
// empty without `--sizes`.
pub fn recommend(given: [Run], wanted: [Part], current: Int?) -> (Text, Int) {
  if first_unmeasured(given, wanted) is not none { return ("", 2) }

  var all_runs = List<Run>()
  for run in given {
    rows =
      run.rows.filter(row => wanted.is_empty() or wanted.any(part => part.sizes.has(row.limbs)))
    all_runs.push_unique(Run { seed: run.seed, rows })
  }

  rows = all_runs.flat_map(run => run.rows)
  sizes = Set.of(rows.map(row => Int(row.limbs))).keys().sorted()
  listed =
    Set.of(rows.flat_map(row => row.hybrids.map(each => Int(each.threshold)))).keys().sorted()
  columns = listed.map(threshold => column(all_runs, sizes, threshold))
  if current is some(used) {
    at = listed.find(used) else return ("", 2)
    if (columns[at].problem else "").starts_with("not timed") { return ("", 2) }
  }

  var output = "", exit_code = 0, named = List<Int>()
  for each in columns {
    figures = "{each.average.to_fixed(2)} on average, {each.worst.to_fixed(2)} at worst"
    output.add("t={each.threshold}: {each.problem else figures}\n")
  }

  match (within(columns, 1.0).last(), current) {
    (none, _) => {
      output.add("\nNo threshold can be recommended.\n")
      exit_code = 4
    }
    (some(best), none) => {
      output.add("\nUse threshold {best}.\n")
      named = [best]
    }
    (some(_), some(used)) if within(columns, 3.0).has(used) => {
      output.add("\nKeep threshold {used}.\n")
      named = [used]
    }
    (some(best), some(used)) => {
      output.add("\nChange threshold {used} to {best}.\n")
      (named, exit_code) = ([used, best], 5)
    }
  }

  if named.last() is some(advised) {
    output.add(next_step(listed, advised, sizes[sizes.size - 1]))
  }

  output.add(warning(columns, sizes, named))
  (output, exit_code)
}

// The output and the exit code with `--define`, given those without it.
pub fn define(name: Str, output: Str, exit_code: Int) -> (Text, Int) {
  if exit_code is 2 | 4 { return ("", exit_code) }
  sentence = output.lines().first_where(line => line.cut(' ').0 is "Use" | "Keep" | "Change")
  last_word = sentence?.words().last() else panic("a threshold was advised")
  ("#define {name} {last_word.trim_suffix(".")}\n", 0)
}

fn next_step(listed: [Int], advised: Int, largest: Int) -> Text {
  below = listed.filter(other => other < advised).last() else 1
  above = listed.filter(other => other > advised).first() else largest + 1
  range = List.filled_by(largest + 1, each => each).filter(each => below < each < above)
  if range.all(each => each == advised) { return "" }
  "To look for a better one, measure with --thresholds {range[0]}..{range[range.size - 1]}.\n"
}

fn warning(columns: [Column], sizes: [Int], named: [Int]) -> Text {
  noisy = sizes.filter(limbs => {
    unclear = columns.filter(each => each.had(:noisy, limbs))
    is_won = columns.any(each => each.had(:faster, limbs))
    unclear.any(each => not is_won or named.has(each.threshold))
  })

  if noisy.is_empty() { return "" }
  list = noisy.map(limbs => "{limbs}").join(", ")
  "The timings were too noisy to tell at {list} limbs. Try more time or more rounds.\n"
}

fn Column.had(self, outcome: Outcome, limbs: Int) -> Bool {
  @cells.any(each => each.limbs == limbs and each.outcome == outcome)
}
