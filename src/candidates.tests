import ./made_up { Pace, paced_run, row }
import ./runs { Run }

// Puts the paces at 8, 16, 24 and so on limbs.
fn by_eights(paces: [Pace?]) -> List<(Count, Pace?)> {
  List.filled_by(paces.size, at => (Count(8 * at + 8), paces[at]))
}

fn standing(threshold: Count, paces: [Pace?]) -> Standing {
  judge(summary.summarize([paced_run(0, by_eights(paces), 20, threshold)]), threshold)
}

test standing {
  17, [:win, :win]                   => :not_tried
  8, [:loss, :win, none, :too_short] => :not_timed(24)
  8, [:loss, :too_short, none]       => :not_timed(16)
  8, [:win, :loss, :loss, :win]      => :slower(16)
  8, [:loss, :win, :win]             => :slower(8)
  16, [:win, :win]                   => :not_reliably_faster
  8, [:win, :win, :tie]              => :not_reliably_faster
  8, [:win, :noise, :noise, :win]    => :not_reliably_faster
}

// How threshold 8 stands, given its paces at 8, 16 and so on limbs in one long run and short ones.
fn standing_over_runs(long: [Pace?], short: [List<Pace?>]) -> Standing {
  all_runs = [paced_run(0, by_eights(long), rounds: 100)]
    + List.filled_by(short.size, at => paced_run(at + 1, by_eights(short[at])))
  judge(summary.summarize(all_runs), 8)
}

test standing_over_runs {
  [:win], [[:loss], [:loss]]                    => :slower(8)
  [:tie], [[:loss], [:loss]]                    => :slower(8)
  [:noise], [[:loss], [:loss]]                  => :slower(8)
  [:win], [[:loss]]                             => :not_reliably_faster
  [:win], [[:loss], [:loss], [:tie]]            => :not_reliably_faster
  [:win], [[:loss], [:loss], [:noise]]          => :not_reliably_faster
  [:win], [[:loss], [:loss], [:too_short]]      => :not_reliably_faster
  [:win], [[:loss], [:loss], [none], []]        => :slower(8)
  [:win, :loss], [[:loss, :win], [:loss, :win]] => :slower(8)
  [:loss, :win], [[:win, :loss], [:win, :loss]] => :slower(8)
  [:win, none], [[:loss], [:loss]]              => :not_timed(16)
}

test "where a threshold doesn't split, its ratio counts as 1 and its outcome not at all" {
  below: Pace? = each(none, :win, :loss, :noise, :too_short)
  expect standing(24, [below, below, :win, :win]) is :viable(mean, worst)
    and mean.is_near(1.25.sqrt(), 1e-12)
    and worst == 1.25
}

test "no threshold splits a single limb" {
  rows = [row(1, [(1, [1250.0])]), row(2, [(1, [800.0])]), row(3, [(1, [800.0])])]
  expect judge(summary.summarize([Run { seed: 0, rows: rows[..1] }]), 1) == :not_tried
  expect judge(summary.summarize([Run { seed: 0, rows }]), 1) is :viable(_, _)
}

test "wins that are only as large as the noisy losses aren't reliable" {
  expect standing(8, [:scattered, :win, :win]) == :not_reliably_faster  // The average is 1.
  expect standing(8, [:scattered, :scattered, :win, :win]) == :not_reliably_faster
  expect standing(8, [:scattered, :win, :win, :win]) is :viable(_, worst) and worst == 0.64
}

test "the average of thousands of sizes doesn't overflow" {
  expect standing(8, List.filled(4000, Pace.win)) is :viable(mean, _) and mean.is_near(1.25, 1e-12)
}
