// A report as it's saved. It keeps every round of every run, so merging loses nothing.
import json { Json }
import ./ordinary
import ./runs { Run }

pub data SavedReport { runs: List<Run> } where runs.size >= 1, "needs a run"

pub SavedReport is Json { is_saved = true }

pub fn encode(all_runs: [Run]) -> Text {
  require all_runs.size >= 1, all_runs.all(can_be_read_back)
  claim decode(result) == all_runs

  "{json.encode(SavedReport { runs: all_runs })}\n"
}

fn can_be_read_back(run: Run) -> Bool {
  _ = ordinary.normalize(run) catch _ { return false }
  true
}

pub fn decode(contents: [u8]) -> List<Run> {
  claim if succeeds {
    every run in result { ordinary.is_ordinary(run) }
  }

  json.decode<SavedReport>(contents).runs.map(ordinary.normalize)
}
