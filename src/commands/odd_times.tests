// Gives every command reports with times that are extreme, infinite or -0.0.
import random
import server/scenarios { CommandResult, read_file, run_command, write_file }
import ../counts { Count }
import ../made_up { paced_run, repeating, row }
import ../main { with_tool }
import ../runs { Hybrid, Row, Run, Times }
import ../saved
import ./recommend { recommend_from }
import ./show { paced_report }

// A time for `write_respelled` to replace, since a Run can't hold all that a file can.
const placeholder = 12345.5

fn write_respelled(name: Str, all_runs: [Run], spelling: Str) {
  write_file(name, saved.encode(all_runs).replace("{placeholder}", spelling))
}

fn is_refusal_of(name: Str, result: CommandResult) -> Bool {
  result.exit_code == 2
    and result.stdout == ""
    and result.stderr.starts_with("karatsuba: {name} isn't a saved report")
}

test "every command refuses a report with an infinite time, in either order" with scenarios {
  command = each(
    "recommend p.json q.json --define T",
    "recommend q.json p.json --define T",
    "merge q.json p.json --save new",
    "show p.json",
    "compare p.json q.json",
    "compare q.json p.json",
  )

  p = [32, 64].map(limbs => Row {
    ..row(Count(limbs), [(16, [placeholder] + List.filled(7, 600.0)), (32, [940.0])], rounds: 8),
    schoolbook: repeating([placeholder] + List.filled(7, 1000.0), 8),
  })

  q = [32, 64].map(limbs => row(Count(limbs), [(16, [900.0]), (32, [940.0])], rounds: 8))
  with_tool(() => {
    write_respelled("p.json", [Run { seed: 1, rows: p }], `"Infinity"`)
    write_file("q.json", saved.encode([Run { seed: 2, rows: q }]))
    expect is_refusal_of("p.json", run_command(command))
    expect read_file("new") is none
  })
}

test "merge reads -0.0 as 0, whichever copy of a run comes first" with scenarios {
  var timed = paced_run(1, [(16, :win), (24, :win)])
  for edit sized in timed.rows {
    sized.hybrids[0].times = repeating([placeholder, placeholder, 800.0, 800.0, 800.0, 800.0], 6)
  }

  rows = [
    "   16     1000 ns       0.50  1.25   faster",
    "   24     1000 ns       0.50  1.25   faster",
  ]
  findings = [
    "Recursion is reliably faster from 16 limbs. It wasn't tried on fewer, so it may pay sooner.",
  ]
  with_tool(() => {
    write_respelled("plus", [timed], "0.0")
    write_respelled("minus", [timed], "-0.0")
    expect run_command("merge {each("minus plus", "plus minus")}") == paced_report(rows, findings)
  })
}

test "the order doesn't matter for two copies of a run that write zero differently" with scenarios {
  copies = [0.0, -0.0].map(zero => {
    hybrids: List<(Count, List<F64>)> = [(8, [zero, 800.0, 800.0, 800.0, 800.0, 800.0])]
    Run { seed: 1, rows: [row(8, hybrids, rounds: 6), row(16, hybrids, rounds: 6)] }
  })

  with_tool(() => {
    expect recommend_from(copies) == recommend_from(copies[..1])
    expect recommend_from(copies.reversed()) == recommend_from(copies[..1])
  })
}

test "extreme timings in a report don't crash the tool" with scenarios {
  (x, y) = (each(0.0, 5e-324, 1.7e308), each(0.0, 5e-324, 1.7e308))
  times = Times { ..repeating([x, y, y]), overhead_ns: 0.0 }
  extreme = Row { ..row(8, [(8, [y, x])]), schoolbook: times }
  with_tool(() => {
    write_file("extreme", saved.encode([Run { seed: 0, rows: [extreme] }]))
    expect run_command("show extreme").exit_code == 0
    expect run_command("compare a extreme").exit_code == 0
    expect run_command("recommend extreme").stderr == ""
  })
}

const extreme_times: List<F64> = [0.0, 5e-324, 1.7e308, placeholder]

// Mostly `usual`, and otherwise extreme. That's often in the first round, as it is for the others.
fn drawn_times(edit rng: random.Rng, usual: F64) -> Times {
  var times = repeating([usual], 6 + rng.below(4))
  for round in [0, rng.below(6)] {
    if rng.below(2) == 0 {
      times.rounds_ns[round] = extreme_times[rng.below(extreme_times.size)]
    }
  }

  if rng.below(20) == 0 {
    times.overhead_ns = extreme_times[rng.below(extreme_times.size)]
  }

  times
}

fn drawn_extreme_run(edit rng: random.Rng, seed: Int) -> Run {
  limb_counts: List<Count> = [8, 16]
  rows = limb_counts.map(limbs => Row {
    limbs,
    schoolbook: drawn_times(edit rng, 1000.0),
    karatsuba: drawn_times(edit rng, 2000.0),
    hybrids: List.filled_by(2, at => Hybrid {
      threshold: Count(4 + 4 * at),
      times: drawn_times(edit rng, [600.0, 900.0, 940.0, 1250.0][rng.below(4)]),
    }),
  })

  Run { seed, rows }
}

test "whatever a time is, its report is refused, or is read alike in any order" with scenarios {
  // Each spelling comes with the time that it's to be read as, if any.
  (spelling, meaning) = each(
    ("0", some("0")),
    ("-0.0", some("0")),
    ("-1e-999", some("0")),
    ("1e308", some("1e308")),
    (`"Infinity"`, none),
    (`"-Infinity"`, none),
    (`"NaN"`, none),
    ("1e999", none),
  )

  var rng = random.new(each(0..4))
  with_tool(() => {
    for _ in 0..10 {
      (own, other) = (drawn_extreme_run(edit rng, 1), drawn_extreme_run(edit rng, 2))
      is_refused = meaning is none and saved.encode([own]).contains("{placeholder}")
      write_respelled("odd", [own], spelling)
      write_respelled("plain", [own], meaning else "0")
      write_respelled("other", [other], "0")

      for (command, plainly) in [
        ("show odd", "show plain"),
        ("compare odd other", "compare plain other"),
        ("merge odd other plain", "merge other plain"),
        ("merge plain odd other", "merge other plain"),
        ("recommend odd other plain", "recommend other plain"),
        ("recommend plain odd other", "recommend other plain"),
      ] {
        result = run_command(command)
        if is_refused {
          expect is_refusal_of("odd", result)
        } else {
          expect result == run_command(plainly) and result.stderr == ""
        }
      }
    }
  })
}
