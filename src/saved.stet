// A report as it's saved. It keeps every round of every run, so merging loses nothing.
import json { Json }
import ./runs { Run }

pub data SavedReport { runs: List<Run> } where runs.size >= 1, "needs a run"

pub SavedReport is Json { is_saved = true }

// Two infinite times have no ratio, so their round can't be put in order among the others.
pub type InfiniteTime {}

pub InfiniteTime is Shown {
  fn text(self) -> LogLine { "a time or an overhead is infinite" }
}

pub fn encode(all_runs: [Run]) -> Text {
  require all_runs.size >= 1, all_runs.all(run => run.is_finite())
  claim decode(result) == all_runs

  "{json.encode(SavedReport { runs: all_runs })}\n"
}

pub fn decode(contents: [u8]) -> List<Run> {
  // Any other time could make the order of the reports matter.
  claim if succeeds {
    every run in result { run.has_ordinary_times() }
  }

  all_runs = json.decode<SavedReport>(contents).runs
  if not all_runs.all(run => run.is_finite()) { fail InfiniteTime {} }
  all_runs.map(run => run.without_negative_zeros())
}
