import ./made_up { row }

fn build(run_count: Size, hybrid_ns: F64) -> List<Run> {
  List.filled_by(run_count, seed => Run {
    seed,
    rows: [row(8, [(8, [2000.0])]), row(16, [(8, [hybrid_ns])]), row(24, [(8, [hybrid_ns])])],
  })
}

fn line_for(output: Str, name: Str) -> Str {
  output.lines().first_where(line => line.starts_with(name)) else panic("no line for {name}")
}

test "a slower build is shown, along with its crossover" {
  output = text(build(6, 600.0), build(7, 1200.0))
  expect line_for(output, "16 limbs, threshold 8").ends_with("  2.00x slower, was 600 ns")
  expect line_for(output, "16 limbs, schoolbook").contains("not clear")
  expect output.ends_with("""

    Baseline, 6 runs: Recursion is reliably faster from 16 limbs.
    Current, 7 runs: No size was found from which recursion is reliably faster.
    Where one build has more runs, consecutive ones count as one, by their median.

    """)
}

test "too few runs show no change, however many rounds they have" {
  output = text(build(6, 600.0), build(5, 1200.0))
  expect line_for(output, "16 limbs, threshold 8").contains("not clear")
  expect output.ends_with("No change can be clear with fewer than 6 runs of each build.\n")
}

test "what only one build measured is listed" {
  output = text(build(1, 600.0), [Run { seed: 0, rows: [row(32, [])] }])
  expect line_for(output, "32 limbs, schoolbook").ends_with("new")
  expect output.contains("Missing from the current runs: 16 limbs, threshold 8\n")
}

test "a build's noisy sizes are flagged beside its crossover" {
  rows = [row(8, [(8, [500.0, 1500.0])]), row(16, [(8, [600.0])]), row(24, [(8, [600.0])])]
  expect text([Run { seed: 0, rows }], build(1, 600.0)).contains(
    "Baseline, 1 run: Recursion is reliably faster from 16 limbs.\nThe timings were too noisy to tell at 8 limbs."
  )
}

test "the runs that one build has beyond the other's number still count" {
  current = build(6, 500.0) + build(14, 1200.0)
  line = line_for(text(build(6, 600.0), current), "16 limbs, threshold 8")
  expect line.contains("2.00x slower")
}

type RunCount = Int where 1 <= it <= 24

// Puts a run with these rows at each of the places, which wrap around.
fn scatter(edit all_runs: List<Run>, places: [u8], rows: [runs.Row]) {
  for place in places {
    all_runs.insert(Int(place) % (all_runs.size + 1), Run { seed: all_runs.size, rows })
  }
}

test "a change is what most runs show, however many each build has, and in whatever order" (
  steady_count: RunCount,
  changed_count: RunCount,
  stray_places: List<u8>,
  gap_places: List<u8>,
) {
  (usual_ns, stray_ns) = each((1200.0, 300.0), (300.0, 1200.0))
  var steady = build(steady_count, 600.0), changed = build(changed_count, usual_ns)

  // Under a fifth of the runs point the other way, and others didn't time this size.
  strays = stray_places.first_items((changed_count - 1) / 4)
  scatter(edit changed, strays, build(1, stray_ns)[0].rows)
  scatter(edit changed, gap_places.first_items(8), [row(32, [])])

  is_current = each(true, false)
  output = if is_current { text(steady, changed) } else { text(changed, steady) }
  line = line_for(output, "16 limbs, threshold 8")
  expect line.contains(
    if (usual_ns > 600.0) == is_current { "2.00x slower" } else { "2.00x faster" }
  )

  expect output.contains("count as one") == (steady_count != changed_count + strays.size)

  has_too_few = min(steady_count, changed_count + strays.size) < 6
  expect output.contains("No change can be clear") == has_too_few
  if has_too_few or strays.is_empty() { expect line.contains("not clear") == has_too_few }
}
