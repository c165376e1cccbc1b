// Runs `show`, for the answer that a report gives.
import server/scenarios { CommandResult, run_command, write_file }
import ../counts { Count }
import ../made_up { Pace, paced_run }
import ../main { with_tool }
import ../saved

// What's printed for paced runs, given the table's rows and the lines below its legend.
pub fn paced_report(rows: [Str], findings: [Str]) -> CommandResult {
  stdout = """
    limbs  schoolbook  Karatsuba   t=8   recursion
    {rows.join("\n")}

    Each ratio is how many times as fast as schoolbook a method was. t=N is the hybrid with
    threshold N, and is in parentheses where the operands are too short for it to recurse.

    {findings.join("\n")}

    """
  CommandResult { stdout }
}

fn show_paced(sizes: [(Count, Pace?)]) -> CommandResult {
  write_file("paced", saved.encode([paced_run(1, sizes)]))
  run_command("show paced")
}

test "one win among noisy sizes is no answer" with scenarios {
  rows = [
    "   16     1000 ns       0.50  1.25   faster",
    "   24     1000 ns       0.50  1.11   TOO NOISY",
    "   32     1000 ns       0.50  1.11   TOO NOISY",
  ]
  findings = [
    "No size was found from which recursion is reliably faster. The win at 16 limbs may be luck, so measure again with more sizes.",
    "The timings were too noisy to tell at 24, 32 limbs. Try more time or more rounds.",
  ]
  with_tool(() => {
    expect show_paced([(16, :win), (24, :noise), (32, :noise)]) == paced_report(rows, findings)
  })
}

test "two wins outweigh a noisy size between them" with scenarios {
  rows = [
    "    8     1000 ns       0.50  0.80   slower",
    "   16     1000 ns       0.50  1.25   faster",
    "   24     1000 ns       0.50  1.11   TOO NOISY",
    "   32     1000 ns       0.50  1.25   faster",
  ]
  findings = [
    "Recursion is reliably faster from 16 limbs.",
    "The timings were too noisy to tell at 24 limbs. Try more time or more rounds.",
  ]
  with_tool(() => {
    expect show_paced([(8, :loss), (16, :win), (24, :noise), (32, :win)])
      == paced_report(rows, findings)
  })
}

test "the answer moves up past as many noisy sizes as wins" with scenarios {
  sizes: List<(Count, Pace?)> = [
    (16, :win),
    (24, :noise),
    (32, :noise),
    (40, :noise),
    (48, :win),
    (56, :win),
  ]
  rows = [
    "   16     1000 ns       0.50  1.25   faster",
    "   24     1000 ns       0.50  1.11   TOO NOISY",
    "   32     1000 ns       0.50  1.11   TOO NOISY",
    "   40     1000 ns       0.50  1.11   TOO NOISY",
    "   48     1000 ns       0.50  1.25   faster",
    "   56     1000 ns       0.50  1.25   faster",
  ]
  findings = [
    "Recursion is reliably faster from 48 limbs.",
    "The timings were too noisy to tell at 24, 32, 40 limbs. Try more time or more rounds.",
  ]
  with_tool(() => { expect show_paced(sizes) == paced_report(rows, findings) })
}

test "a win below a loss doesn't support the one above it" with scenarios {
  rows = [
    "    8     1000 ns       0.50  1.25   faster",
    "   12     1000 ns       0.50  0.80   slower",
    "   16     1000 ns       0.50  1.00   even",
    "   20     1000 ns       0.50  1.25   faster",
  ]
  findings = [
    "No size was found from which recursion is reliably faster. The win at 20 limbs may be luck, so measure again with more sizes.",
  ]
  with_tool(() => {
    expect show_paced([(8, :win), (12, :loss), (16, :tie), (20, :win)])
      == paced_report(rows, findings)
  })
}
