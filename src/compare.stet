// Compares the runs of one build with those of a baseline build.
import extra/timing
import ./contest
import ./method { Method }
import ./report
import ./runs { Run }
import ./summary

// The library judges a build's runs by the same test as a contest's rounds, with each run standing
// for one round. So it needs as many runs as a contest needs rounds.
const min_runs = contest.min_rounds

// For the name of each method at each size, its times in every run that has them.
type Cases = Map<Text, List<timing.Case>>

// The two builds never shared a round, and all the times of a run drift together. So here a whole
// run counts as one observation, where a report's own verdicts count each round.
pub fn text(baseline: [Run], current: [Run]) -> Text {
  proved require runs.are_distinct(baseline), runs.are_distinct(current)

  (before, after) = (cases_of(baseline), cases_of(current))
  var output = timing.compare_runs(matched(before, after), matched(after, before))
  output.add("\n\n{headline("Baseline", baseline)}{headline("Current", current)}")

  run_counts =
    before.filter_map((name, own) => after.get(name).map(other => (own.size, other.size)))
  if run_counts.any(((own, other)) => own != other) {
    output.add("Where one build has more runs, consecutive ones count as one, by their median.\n")
  }

  if run_counts.any(((own, other)) => min(own, other) < min_runs) {
    output.add("No change can be clear with fewer than {min_runs} runs of each build.\n")
  }

  output
}

fn headline(build: Str, all_runs: [Run]) -> Text {
  proved require runs.are_distinct(all_runs)

  sizes = summary.summarize(all_runs)
  run_count = all_runs.size.with_noun("run", "runs")
  warning = report.as_line(report.noise_warning(sizes))
  "{build}, {run_count}: {report.conclusion(sizes)}\n{warning}"
}

fn cases_of(all_runs: [Run]) -> Cases {
  var cases = Cases()
  for run in all_runs {
    for row in run.rows {
      for (method, times) in [(Method.schoolbook, row.schoolbook)] + row.rivals() {
        name = "{row.limbs} limbs, {method.label()}"
        cases.get_or_insert(name, []).push(times.to_case(name))
      }
    }
  }

  cases
}

// The library compares two builds' runs in pairs, and ignores any that have no partner. So a case's
// runs are gathered into as many groups as the other build has runs, with a report for each group.
fn matched(own: Cases, other: Cases) -> List<timing.Report> {
  var reports = List<timing.Report>()
  for name, timed in own {
    count = min(timed.size, other.get(name)?.size else timed.size)
    reports.grow_to(count, timing.Report { cases: [] })
    for i in 0..count {
      group = timed[i * timed.size / count..(i + 1) * timed.size / count]
      reports[i].cases.push(timing.Case { ..group[0], samples_ns: group.map(run => run.median()) })
    }
  }

  reports
}
