// Runs `compare`.
import server/scenarios { CommandResult, run_command, write_file }
import ../made_up { paced_run, steady_run }
import ../main { refusal, with_tool }
import ../saved

test "compare takes the baseline first" with scenarios {
  with_tool(() => {
    expect run_command("merge a b --save both").exit_code == 0
    result = run_command("compare a both")
    expect result.exit_code == 0
    expect result.stdout.contains("Baseline, 1 run: No size")
    expect result.stdout.contains("Current, 2 runs: Recursion is reliably faster from 16 limbs.")
    expect run_command("compare a x") == refusal("\"x\": no such file or folder")
  })
}

test "compare gives no answer for a build with one win" with scenarios {
  stdout = """
                            a call     best  spread  runs  since the earlier build
    16 limbs, schoolbook   1.00 us  1.00 us       -     1  not clear (1.00x faster), was 1.00 us
    16 limbs, Karatsuba    2.00 us  2.00 us       -     1  not clear (1.00x faster), was 2.00 us
    16 limbs, threshold 8   800 ns   800 ns       -     1  not clear (1.25x faster), was 1.00 us
    32 limbs, schoolbook   1.00 us  1.00 us       -     1  not clear (1.00x faster), was 1.00 us
    32 limbs, Karatsuba    2.00 us  2.00 us       -     1  not clear (1.00x faster), was 2.00 us
    32 limbs, threshold 8   800 ns   800 ns       -     1  not clear (1.00x faster), was 800 ns

    Baseline, 1 run: No size was found from which recursion is reliably faster. The win at 32 limbs may be luck, so measure again with more sizes.
    Current, 1 run: Recursion is reliably faster from 16 limbs. It wasn't tried on fewer, so it may pay sooner.
    No change can be clear with fewer than 6 runs of each build.

    """
  with_tool(() => {
    write_file("old", saved.encode([paced_run(1, [(16, :tie), (32, :win)])]))
    write_file("new", saved.encode([paced_run(2, [(16, :win), (32, :win)])]))
    expect run_command("compare old new") == CommandResult { stdout }
  })
}

test "six runs of each build make a change clear, and a slower build exits with 0" with scenarios {
  baseline = List.filled_by(6, seed => steady_run(seed, [8], [(16, [800.0]), (32, [800.0])]))
  current = List.filled_by(6, seed => steady_run(seed, [8], [(16, [1600.0]), (32, [400.0])]))
  stdout = """
                            a call     best  spread  runs  since the earlier build
    16 limbs, schoolbook   1.00 us  1.00 us    0.0%     6  not clear (1.00x faster), was 1.00 us
    16 limbs, Karatsuba    2.00 us  2.00 us    0.0%     6  not clear (1.00x faster), was 2.00 us
    16 limbs, threshold 8  1.60 us  1.60 us    0.0%     6  2.00x slower, was 800 ns
    32 limbs, schoolbook   1.00 us  1.00 us    0.0%     6  not clear (1.00x faster), was 1.00 us
    32 limbs, Karatsuba    2.00 us  2.00 us    0.0%     6  not clear (1.00x faster), was 2.00 us
    32 limbs, threshold 8   400 ns   400 ns    0.0%     6  2.00x faster, was 800 ns

    Baseline, 6 runs: Recursion is reliably faster from 16 limbs. It wasn't tried on fewer, so it may pay sooner.
    Current, 6 runs: No size was found from which recursion is reliably faster. The win at 32 limbs may be luck, so measure again with more sizes.

    """
  with_tool(() => {
    write_file("old", saved.encode(baseline))
    write_file("new", saved.encode(current))
    expect run_command("compare old new") == CommandResult { stdout }
  })
}
