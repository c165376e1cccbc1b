// Runs `measure`. The simulated clock stands still, so test/measure.sh tries a real one.
import server/scenarios { read_file, run_command }
import ../main { with_tool }
import ../saved

test "measure finds no threshold on a clock that stands still" with scenarios {
  with_tool(() => {
    result = run_command("measure --sizes 2..6:2 --thresholds 4,6 --rounds 6")
    expect result.exit_code == 0
    expect result.stdout.starts_with("limbs  schoolbook  Karatsuba  t=4   t=6   recursion\n")
    expect result.stdout.contains("No size was found")
    expect result.stdout.contains("too noisy to tell at 4, 6 limbs")
  })
}

test "measure refuses options that make no sense" with scenarios {
  option = each("--sizes 0", "--sizes 9..3", "--thresholds x", "--rounds 5", "--time 0s")
  with_tool(() => {
    result = run_command("measure {option}")
    expect result.exit_code == 2 and result.stdout == ""
    expect result.stderr.starts_with("karatsuba: {option.cut(' ').0}")
  })
}

test "a saved report shows as it was printed" with scenarios {
  with_tool(() => {
    measured = run_command("measure -s 4 -t 4 --rounds 6 --seed 99 --save new")
    expect measured.exit_code == 0
    expect run_command("show new") == measured
    expect saved.decode(read_file("new") else "").map(run => run.seed) == [99]
  })
}
