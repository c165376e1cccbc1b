// Runs `recommend --define`.
import server/scenarios { CommandResult, run_command, start_command }
import ../made_up { steady_run }
import ../main { with_tool }
import ./recommend { noise_at_24, recommend_from, with_candidates }

pub const no_advice = "karatsuba: no threshold can be recommended\n"
const untimed_at_40 = "karatsuba: t=8: not timed at 40 limbs\n"

test "--define prints only the threshold to use, to keep or to change to" with scenarios {
  (arguments, line) = each(
    ("wide --define KARATSUBA_THRESHOLD", "#define KARATSUBA_THRESHOLD 16\n"),
    ("close --current 18 --define MUL_TOOM22", "#define MUL_TOOM22 18\n"),
    ("wide --current 32 --define _kara_cutoff", "#define _kara_cutoff 16\n"),
    ("wide --sizes 24..100 --define T", "#define T 8\n"),
  )
  with_candidates(() => {
    expect run_command("recommend {arguments}") == CommandResult { stdout: line }
  })
}

test "--define prints nothing if no threshold can be recommended" with scenarios {
  with_candidates(() => {
    expect run_command("recommend wide --sizes 8{each("", " --current 8")} --define T")
      == CommandResult { exit_code: 4, stderr: no_advice }
  })
}

test "--define warns of noise on standard error, with or without advice" with scenarios {
  warning = "karatsuba: {noise_at_24}\n"
  with_candidates(() => {
    expect run_command("recommend first second --define T")
      == CommandResult { stdout: "#define T 16\n", stderr: "{untimed_at_40}{warning}" }
    expect run_command("recommend long short --define T")
      == CommandResult { exit_code: 4, stderr: "{warning}{no_advice}" }
  })
}

test "--define says that a better threshold was ruled out for not being timed" with scenarios {
  small =
    steady_run(1, [16, 48], [(16, [800.0, 1000.0]), (48, [625.0, 800.0]), (64, [625.0, 800.0])])
  large = steady_run(2, [48], [(128, [625.0])])
  untimed = "karatsuba: t=16: not timed at 128 limbs\n"
  with_tool(() => {
    expect recommend_from([small], "--define T") == CommandResult { stdout: "#define T 16\n" }
    expect recommend_from([small, large], "--define T")
      == CommandResult { stdout: "#define T 48\n", stderr: untimed }
  })
}

test "--define names an untimed threshold before the warning and a failed write" with scenarios {
  with_candidates(() => {
    process = start_command("recommend first second --define T")
    process.close_output()
    expect process.wait_for_exit(1m) == 3
    expect process.stderr()
      .starts_with("{untimed_at_40}karatsuba: {noise_at_24}\nkaratsuba: the output is incomplete")
  })
}

test "--define prints any identifier as it was written" with scenarios {
  name = each("_", "_9", "azAZ_09", "int", "x".repeat(10_000))
  with_candidates(() => {
    expect run_command("recommend wide --define={name}")
      == CommandResult { stdout: "#define {name} 16\n" }
  })
}

test "--define refuses any other name" with scenarios {
  name = each("2WAY", "MUL THRESHOLD", "", "9", " T", "T\n", "T=1", "F(x)", "$T", "-T", "-h", "Té")
  with_candidates(() => {
    result = run_command("recommend wide --define{each(" ", "=")}'{name}'")
    expect result.exit_code == 2 and result.stdout == ""
    expect result.stderr.starts_with("karatsuba: --define")
  })
}

test "--define leaves the other refusals as they are" with scenarios {
  arguments = each(
    "wide --current 20",
    "first second --current 8",
    "wide -s 9..15",
    "wide -s x",
    "wide x",
    "wide numbers",
    "",
  )
  with_candidates(() => {
    result = run_command("recommend {arguments} --define T")
    expect result.exit_code == 2 and result.stdout == ""
    expect result == run_command("recommend {arguments}")
  })
}
