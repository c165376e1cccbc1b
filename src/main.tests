// These tests run the real main on a simulated machine.
import server/scenarios { CommandResult, run_command }

const numbers = "# a comment\n6 7\r\n\n  0xFFFFFFFFFFFFFFFF\t18446744073709551615 # full\n0 0x12"

fn with_tool(scene: fn()) {
  scenarios.run(main, autostart: false, files: [("numbers", numbers)], scene)
}

fn refusal(message: Str) -> CommandResult {
  CommandResult { exit_code: 2, stderr: "karatsuba: {message}\n" }
}

test "verify prints each product in hexadecimal" with scenarios {
  expected = """
    0x6 * 0x7 = 0x2a
    0xffffffffffffffff * 0xffffffffffffffff = 0xfffffffffffffffe0000000000000001
    0x0 * 0x12 = 0x0

    """
  with_tool(() => {
    expect run_command("verify numbers") == CommandResult { stdout: expected }
    expect run_command("verify - -t 1..3", input: numbers) == CommandResult { stdout: expected }
    expect run_command("verify -") == CommandResult {}
  })
}

test "verify stops at the first bad line" with scenarios {
  with_tool(() => {
    expect run_command("verify -", input: "2 3\n\n4\n5 6\n")
      == CommandResult { ..refusal("line 3: expected two numbers"), stdout: "0x2 * 0x3 = 0x6\n" }
    expect run_command("verify -", input: "1 2 3") == refusal("line 1: expected two numbers")
    expect run_command("verify -", input: "1 ff")
      == refusal("line 1: expected decimal digits, or hexadecimal ones after 0x")
    expect run_command("verify x") == refusal("\"x\": no such file or folder")
  })
}

test "measure finds no threshold on a clock that stands still" with scenarios {
  with_tool(() => {
    result = run_command("measure --sizes 2..6:2 --thresholds 4,6 --rounds 6")
    expect result.exit_code == 0
    expect result.stdout.starts_with("limbs  schoolbook  Karatsuba  t=4   t=6   recursion\n")
    expect result.stdout.contains("No size was found")
    expect result.stdout.contains("too noisy to tell at 4, 6 limbs")
  })
}

test "measure refuses options that make no sense" with scenarios {
  option = each("--sizes 0", "--sizes 9..3", "--thresholds x", "--rounds 5", "--time 0s")
  with_tool(() => {
    result = run_command("measure {option}")
    expect result.exit_code == 2 and result.stdout == ""
    expect result.stderr.starts_with("karatsuba: {option.cut(' ').0}")
  })
}
