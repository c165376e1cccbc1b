// Runs `recommend`, for the text that it prints.
import server/scenarios { CommandResult, run_command, start_command, write_file }
import ../counts { Count }
import ../made_up { Pace, repeating, row, steady_run }
import ../main { refusal, run_a, with_tool }
import ../runs { Run }
import ../saved

// Saves each run as a report of its own, and recommends from them all.
pub fn recommend_from(all_runs: [Run], options: Str = "") -> CommandResult {
  for at, timed in all_runs { write_file("run{at}", saved.encode([timed])) }
  run_command("recommend {List.filled_by(all_runs.size, at => "run{at}").join(" ")} {options}")
}

// Adds the reports wide, close, long, short, first and second to those of `with_tool`.
pub fn with_candidates(scene: fn()) {
  wide = steady_run(
    1,
    [8, 16, 32, 64],
    [
      (8, [1250.0, 1060.0, 1060.0, 1060.0]),
      (16, [1250.0, 1000.0, 1030.0, 1030.0]),
      (24, [800.0, 800.0, 1000.0, 1000.0]),
      (32, [640.0, 720.0, 800.0, 1000.0]),
      (48, [505.0, 660.0, 765.0, 1000.0]),
    ],
  )
  close = steady_run(
    2,
    [15, 16, 17, 18, 24],
    [
      (16, [1020.0, 1020.0, 1000.0, 1000.0, 1000.0]),
      (24, [800.0, 800.0, 805.0, 830.0, 850.0]),
      (32, [640.0, 645.0, 650.0, 660.0, 680.0]),
    ],
  )

  // These two dispute threshold 16 at 24 limbs.
  long = steady_run(
    3,
    [16, 32],
    [(16, [800.0, 1000.0]), (24, [1250.0, 1000.0]), (32, [800.0, 1000.0]), (40, [800.0, 800.0])],
    rounds: 30,
  )
  short = steady_run(
    4,
    [16, 32],
    [(16, [800.0, 1000.0]), (24, [800.0, 1000.0]), (32, [800.0, 1000.0]), (40, [800.0, 800.0])],
  )

  // Threshold 16 is noisy at 24 limbs, and threshold 8 isn't timed at 40.
  var first = steady_run(
    5,
    [8, 16, 24],
    [(16, [640.0, 800.0, 1000.0]), (24, [640.0, 1000.0, 900.0]), (32, [640.0, 640.0, 900.0])],
  )
  first.rows[1].hybrids[1].times = repeating(Pace.noise.pattern, 6)
  second = steady_run(6, [16, 24], [(40, [640.0, 900.0])])

  with_tool(() => {
    write_file("wide", saved.encode([wide]))
    write_file("close", saved.encode([close]))
    write_file("long", saved.encode([long]))
    write_file("short", saved.encode([short]))
    write_file("first", saved.encode([first]))
    write_file("second", saved.encode([second]))
    scene()
  })
}

const wide_lines = """
  t=8: slower at 8 limbs
  t=16: 1.21 on average, 1.00 at worst
  t=32: 1.10 on average, 1.25 at worst
  t=64: not tried
  """

const close_lines = """
  t=15: 1.24 on average, 0.98 at worst
  t=16: 1.24 on average, 0.98 at worst
  t=17: 1.24 on average, 1.24 at worst
  t=18: 1.22 on average, 1.20 at worst
  t=24: 1.20 on average, 1.18 at worst
  """

const disputed_lines = """
  t=16: slower at 24 limbs
  t=32: not reliably faster
  """

const partial_lines = """
  t=8: not timed at 40 limbs
  t=16: 1.36 on average, 1.11 at worst
  t=24: 1.08 on average, 1.11 at worst
  """

pub const noise_at_24 =
  "The timings were too noisy to tell at 24 limbs. Try more time or more rounds."

fn recommended(lines: Str, findings: [Str]) -> CommandResult {
  CommandResult { stdout: "{lines}\n\n{findings.join("\n")}\n" }
}

test "recommend judges each threshold, and advises the best" with scenarios {
  findings = ["Use threshold 16.", "To look for a better one, measure with --thresholds 9..31."]
  with_candidates(() => {
    expect run_command("recommend wide") == recommended(wide_lines, findings)
  })
}

test "recommend prefers a larger threshold that's within 1%" with scenarios {
  with_candidates(() => {
    expect run_command("recommend close") == recommended(close_lines, ["Use threshold 17."])
  })
}

test "exactly 1% behind the best is within 1%" with scenarios {
  fast = F64(100 * each(2..=9))
  times: List<F64> = [fast, fast + fast / 100.0, fast + fast / 100.0 + 0.001]
  tied = steady_run(1, [4, 6, 8], List.filled_by(each(2..=5), at => (Count(at + 8), times)))
  with_tool(() => {
    write_file("tied", saved.encode([tied]))
    expect run_command("recommend tied").stdout.contains("Use threshold 6.")
  })
}

test "a threshold that one size lacks isn't advised" with scenarios {
  findings = [
    "Use threshold 16.",
    "To look for a better one, measure with --thresholds 9..23.",
    noise_at_24,
  ]
  with_candidates(() => {
    expect run_command("recommend first second") == recommended(partial_lines, findings)
  })
}

test "a threshold's own noise is flagged just if the advice names it, and it splits"
    with scenarios {
  var timed =
    steady_run(1, [8, 24], [(16, [800.0, 1000.0]), (24, [800.0, 1000.0]), (32, [800.0, 900.0])])
  for at in 0..2 {
    timed.rows[at].hybrids[1].times = repeating(Pace.noise.pattern, 6)
  }

  lines = "t=8: 1.25 on average, 1.25 at worst\nt=24: not reliably faster"
  next = "To look for a better one, measure with --thresholds 2..23."
  with_tool(() => {
    write_file("timed", saved.encode([timed]))
    expect run_command("recommend timed") == recommended(lines, ["Use threshold 8.", next])
    expect run_command("recommend timed --current 24").stdout
      == recommended(lines, ["Change threshold 24 to 8.", next, noise_at_24]).stdout
  })
}

test "a report with no thresholds gets no advice" with scenarios {
  rows: List<runs.Row> = each([], [row(8, [])])
  with_tool(() => {
    expect recommend_from([Run { seed: 0, rows }])
      == CommandResult { exit_code: 4, stdout: "\nNo threshold can be recommended.\n" }
  })
}

test "recommend refuses a bad report" with scenarios {
  with_candidates(() => {
    expect run_command("recommend wide x") == refusal("\"x\": no such file or folder")
    result = run_command("recommend wide numbers")
    expect result.exit_code == 2 and result.stdout == ""
    expect result.stderr.contains("numbers isn't a saved report")
  })
}

test "advice that nobody reads is a failed write" with scenarios {
  arguments = each("wide", "long", "wide --current 32", "wide --define T")
  with_candidates(() => {
    process = start_command("recommend {arguments}")
    process.close_output()
    expect process.wait_for_exit(1m) == 3
    expect process.stderr().contains("the output is incomplete")
  })
}

test "a current threshold that's behind or ruled out is to be changed" with scenarios {
  current = each(32, 8, 64)
  findings = [
    "Change threshold {current} to 16.",
    "To look for a better one, measure with --thresholds 9..31.",
  ]
  with_candidates(() => {
    expect run_command("recommend wide --current {current}")
      == CommandResult { ..recommended(wide_lines, findings), exit_code: 5 }
  })
}

test "a current threshold within 3% is kept, and the next range is around it" with scenarios {
  findings = ["Keep threshold 18.", "To look for a better one, measure with --thresholds 18..23."]
  with_candidates(() => {
    expect run_command("recommend close --current 18") == recommended(close_lines, findings)
  })
}

test "a current threshold with no timings is refused by name" with scenarios {
  current = each("20", "0", "-16", "16x", "99999999999999999999")
  with_candidates(() => {
    expect run_command("recommend {each("wide", "long")} --current {current}")
      == refusal("--current {current} isn't one of the thresholds that were timed")
  })
}

test "a current threshold that one size lacks is refused by name" with scenarios {
  with_candidates(() => {
    expect run_command("recommend first second --current 8")
      == refusal("--current 8 wasn't timed at 40 limbs")
  })
}

test "a disputed loss rules a threshold out, even the current one" with scenarios {
  option = each("", " --current 16")
  findings = ["No threshold can be recommended.", noise_at_24]
  with_candidates(() => {
    expect run_command("recommend long short short{option}")
      == CommandResult { ..recommended(disputed_lines, findings), exit_code: 4 }
  })
}

// Thresholds 16 and 32 win at 32 and 64 limbs in both runs, which disagree at 16 limbs.
const long_win = steady_run(
  1,
  [16, 32],
  [(16, [800.0, 1000.0]), (32, [800.0, 800.0]), (64, [800.0, 800.0])],
  rounds: 100,
)

const short_loss =
  steady_run(2, [16, 32], [(16, [1250.0, 1000.0]), (32, [800.0, 800.0]), (64, [800.0, 800.0])])

const noise_at_16 = "The timings were too noisy to tell at 16 limbs. Try more time or more rounds."

test "a threshold that most runs found slower is ruled out, however long the other" with scenarios {
  all_runs = [long_win] + [2, 3, 4].map(seed => Run { ..short_loss, seed })
  lines = "t=16: slower at 16 limbs\nt=32: 1.16 on average, 1.25 at worst"
  findings = [
    "Change threshold 16 to 32.",
    "To look for a better one, measure with --thresholds 17..64.",
    noise_at_16,
  ]
  with_tool(() => {
    expect recommend_from(all_runs, "--current 16")
      == CommandResult { ..recommended(lines, findings), exit_code: 5 }
    expect recommend_from(all_runs, "--define T").stdout == "#define T 32\n"
  })
}

test "half of the runs isn't most, and a repeated run counts once" with scenarios {
  lines = "t=16: 1.25 on average, 1.25 at worst\nt=32: 1.16 on average, 1.25 at worst"
  findings = [
    "Use threshold 16.",
    "To look for a better one, measure with --thresholds 2..31.",
    noise_at_16,
  ]
  with_tool(() => {
    expect recommend_from([long_win, short_loss, short_loss]) == recommended(lines, findings)
  })
}

test "a run whose calls were too short for the clock counts among the runs" with scenarios {
  won = steady_run(1, [16], [(16, [800.0]), (32, [800.0]), (64, [800.0])], rounds: 60)
  lost = steady_run(2, [16], [(16, [1250.0]), (32, [800.0]), (64, [800.0])])
  too_short = steady_run(4, [16], [(16, [1.0]), (32, [800.0]), (64, [800.0])])
  findings = [
    "Use threshold 16.",
    "To look for a better one, measure with --thresholds 2..64.",
    noise_at_16,
  ]
  with_tool(() => {
    expect recommend_from([won, lost, Run { ..lost, seed: 3 }, too_short])
      == recommended("t=16: 1.25 on average, 1.25 at worst", findings)
  })
}

test "only the sizes that matter count, however wide their range" with scenarios {
  option = each("--sizes 24..100", "-s 24..48:8", "-s 24..70368744177664")
  lines = """
    t=8: 1.57 on average, 1.25 at worst
    t=16: 1.38 on average, 1.25 at worst
    t=32: 1.18 on average, 1.25 at worst
    t=64: not tried
    """
  findings = ["Use threshold 8.", "To look for a better one, measure with --thresholds 2..15."]
  with_candidates(() => {
    expect run_command("recommend wide {option}") == recommended(lines, findings)
  })
}

test "a threshold that only other sizes have isn't listed" with scenarios {
  findings = ["No threshold can be recommended."]
  with_candidates(() => {
    expect run_command("recommend first second -s 40").stdout
      == recommended("t=16: not reliably faster\nt=24: not reliably faster", findings).stdout
    expect run_command("recommend first second -s 40 --current 8")
      == refusal("--current 8 isn't one of the thresholds that were timed")
  })
}

test "a run and a copy with fewer sizes count once at the sizes that they share" with scenarios {
  with_tool(() => {
    write_file("part", saved.encode([Run { ..run_a, rows: run_a.rows[1..] }]))
    expect run_command("recommend a part -s 16,24") == run_command("recommend part")
    expect run_command("recommend a part -s 16,24").exit_code == 4
    expect run_command("recommend a b -s 16,24").exit_code == 0
  })
}

test "recommend refuses sizes that are malformed, or that no report has" with scenarios {
  with_candidates(() => {
    expect run_command("recommend wide -s 9..15,49..99")
      == refusal("--sizes names 9..15, which no report has")
    result = run_command("recommend wide --sizes {each("0", "9..3", "x")}")
    expect result.exit_code == 2 and result.stdout == ""
    expect result.stderr.starts_with("karatsuba: --sizes")
  })
}

// Threshold 8 is slower at 8 limbs, and the best at 48 and 64.
pub fn slow_start() -> Run {
  steady_run(1, [8, 48], [(8, [1250.0, 1000.0]), (48, [625.0, 800.0]), (64, [625.0, 800.0])])
}

test "a size that no report has is refused, even beside sizes that one has" with scenarios {
  without_8 = Run { seed: 1, rows: slow_start().rows[1..] }
  with_tool(() => {
    expect recommend_from([without_8], "--sizes 8,48,64 {each("--define T", "")}")
      == refusal("--sizes names 8, which no report has")
  })
}

test "a range needs only one measured size" with scenarios {
  lines = "t=8: slower at 8 limbs\nt=48: 1.16 on average, 1.25 at worst"
  findings = ["Use threshold 48.", "To look for a better one, measure with --thresholds 9..64."]
  with_tool(() => {
    expect recommend_from([slow_start()], "--sizes 1..10,40..100") == recommended(lines, findings)
  })
}
