// Runs `merge`, for how runs add up or dispute each other.
import server/scenarios { CommandResult, read_file, run_command, write_file }
import ../made_up { paced_run, row }
import ../main { refusal, run_a, run_b, with_tool }
import ../runs { Run }
import ../saved
import ./show { paced_report }

test "merging adds up the evidence, and counts each run once" with scenarios {
  with_tool(() => {
    expect run_command("show a").stdout.contains("too noisy to tell at 8, 16, 24 limbs")
    expect run_command("merge a a") == run_command("show a")
    expect run_command("merge a b --save both").stdout.ends_with("faster from 16 limbs.\n")
    expect run_command("merge both b a --save again") == run_command("show both")
    expect read_file("again") == saved.encode([run_a, run_b])
  })
}

test "merge --save replaces its file with just the runs that it loaded" with scenarios {
  rows = [
    row(4, [(8, [1000.0])], rounds: 3),
    row(8, [(8, [1250.0])], rounds: 3),
    row(16, [(8, [800.0])], rounds: 3),
    row(24, [(8, [800.0]), (16, [625.0])], rounds: 3),
  ]
  (first, second) = (Run { seed: 1, rows }, Run { seed: 2, rows })
  stdout = """
    limbs  schoolbook  Karatsuba    t=8   t=16   recursion
        4     1000 ns       0.50  (1.00)    (-)  not tried
        8     1000 ns       0.50   0.80     (-)  slower
       16     1000 ns       0.50   1.25      -   faster
       24     1000 ns       0.50   1.25   1.60   faster

    Each ratio is how many times as fast as schoolbook a method was. t=N is the hybrid with
    threshold N, and is in parentheses where the operands are too short for it to recurse.

    Recursion is reliably faster from 16 limbs.

    """
  with_tool(() => {
    write_file("first", saved.encode([first]))
    write_file("second", saved.encode([second]))
    write_file("all", saved.encode([paced_run(3, [(64, :loss)])]))
    expect run_command("merge first second --save all") == CommandResult { stdout }
    expect run_command("show all") == CommandResult { stdout }
    expect read_file("all") == saved.encode([first, second])
  })
}

test "merge refuses a bad report, and never overwrites an input" with scenarios {
  with_tool(() => {
    expect run_command("merge a x") == refusal("\"x\": no such file or folder")
    expect run_command("merge a b --save ./b")
      == refusal("--save names one of the reports to merge")
    result = run_command("merge a numbers --save b")
    expect result.exit_code == 2 and result.stderr.contains("numbers isn't a saved report")
    expect read_file("b") == saved.encode([run_b])
  })
}

test "one long run doesn't outvote three that disagree" with scenarios {
  long = paced_run(1, [(16, :win), (32, :win)], rounds: 60)
  short = [2, 3, 4].map(seed => paced_run(seed, [(16, :loss), (32, :loss)]))
  rows = [
    "   16     1000 ns       0.50  1.25   TOO NOISY",
    "   32     1000 ns       0.50  1.25   TOO NOISY",
  ]
  findings = [
    "No size was found from which recursion is reliably faster.",
    "The timings were too noisy to tell at 16, 32 limbs. Try more time or more rounds.",
  ]
  with_tool(() => {
    write_file("long", saved.encode([long]))
    write_file("short", saved.encode(short))
    expect run_command("merge long short --save all") == paced_report(rows, findings)
    expect run_command("show all") == paced_report(rows, findings)
    expect run_command("compare long all").stdout
      .contains("Current, 4 runs: {findings.join("\n")}\n")
  })
}

test "a repeated run disagrees once, and a noisy one not at all" with scenarios {
  won = [1, 2].map(seed => paced_run(seed, [(16, :win), (32, :win)], rounds: 20))
  lost = paced_run(3, [(16, :loss), (32, :loss)])
  too_short = paced_run(4, [(16, :loss), (32, :loss)], rounds: 3)
  rows = [
    "   16     1000 ns       0.50  1.25   faster",
    "   32     1000 ns       0.50  1.25   faster",
  ]
  findings = [
    "Recursion is reliably faster from 16 limbs. It wasn't tried on fewer, so it may pay sooner.",
  ]
  with_tool(() => {
    write_file("won", saved.encode(won))
    write_file("lost", saved.encode([lost, too_short]))
    expect run_command("merge won lost lost") == paced_report(rows, findings)
  })
}

test "one run against one disputes a win or a loss, but a tie disputes nothing" with scenarios {
  long = paced_run(1, [(8, :loss), (16, :win), (24, :win), (32, :win)], rounds: 60)
  short = paced_run(2, [(8, :win), (16, :loss), (24, :tie), (32, :win)])
  rows = [
    "    8     1000 ns       0.50  0.80   TOO NOISY",
    "   16     1000 ns       0.50  1.25   TOO NOISY",
    "   24     1000 ns       0.50  1.25   faster",
    "   32     1000 ns       0.50  1.25   faster",
  ]
  findings = [
    "Recursion is reliably faster from 24 limbs.",
    "The timings were too noisy to tell at 8, 16 limbs. Try more time or more rounds.",
  ]
  with_tool(() => {
    write_file("long", saved.encode([long]))
    write_file("short", saved.encode([short]))
    expect run_command("merge long short") == paced_report(rows, findings)
  })
}
