// Compares the runs of one build with those of a baseline build.
import extra/timing
import ./contest
import ./method { Method }
import ./report
import ./runs { Run }
import ./summary

// The two builds never shared a round, and all the times of a run drift together. So here a whole
// run counts as one observation, where a report's own verdicts count each round.
pub fn text(baseline: [Run], current: [Run]) -> Text {
  proved require runs.are_distinct(baseline), runs.are_distinct(current)

  var output = timing.compare_runs(baseline.map(timing_report), current.map(timing_report))
  output.add("\n\n{headline("Baseline", baseline)}{headline("Current", current)}")
  if min(baseline.size, current.size) < contest.min_rounds {
    output.add("No change can be clear with fewer than {contest.min_rounds} runs of each build.\n")
  }

  output
}

fn headline(build: Str, all_runs: [Run]) -> Text {
  proved require runs.are_distinct(all_runs)

  sizes = summary.summarize(all_runs)
  run_count = all_runs.size.with_noun("run", "runs")
  "{build}, {run_count}: {report.conclusion(sizes)}\n{report.noise_warning(sizes)}"
}

fn timing_report(run: Run) -> timing.Report {
  var cases = List<timing.Case>()
  for row in run.rows {
    cases.push(row.schoolbook.to_case(case_name(row.limbs, :schoolbook)))
    for (method, times) in row.rivals() { cases.push(times.to_case(case_name(row.limbs, method))) }
  }

  timing.Report { cases }
}

fn case_name(limbs: Int, method: Method) -> Text { "{limbs} limbs, {method.label()}" }
