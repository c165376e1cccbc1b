// Runs `verify`.
import sim
import server/scenarios { CommandResult, becomes_true, run_command, start_command, write_file }
import ../main { numbers, refusal, with_tool }
import ../plain
import ../samples { any_word }

test "verify prints each product in hexadecimal" with scenarios {
  expected = """
    0x6 * 0x7 = 0x2a
    0xffffffffffffffff * 0xffffffffffffffff = 0xfffffffffffffffe0000000000000001
    0x0 * 0x12 = 0x0

    """
  with_tool(() => {
    expect run_command("verify numbers") == CommandResult { stdout: expected }
    expect run_command("verify - -t 1..3", input: numbers) == CommandResult { stdout: expected }
    expect run_command("verify -") == CommandResult {}
  })
}

test "verify reads a capital 0X and leading zeros" with scenarios {
  input = "0XFF 0x00ff\n000340282366920938463463374607431768211456 0x00ff"
  expected = """
    0xff * 0xff = 0xfe01
    0x100000000000000000000000000000000 * 0xff = 0xff00000000000000000000000000000000

    """
  with_tool(() => {
    expect run_command("verify - -t 1..3", input: input) == CommandResult { stdout: expected }
  })
}

test "verify stops at the first bad line" with scenarios {
  with_tool(() => {
    expect run_command("verify -", input: "2 3\n\n4\n5 6\n")
      == CommandResult { ..refusal("line 3: expected two numbers"), stdout: "0x2 * 0x3 = 0x6\n" }
    expect run_command("verify -", input: "1 2 3") == refusal("line 1: expected two numbers")
    expect run_command("verify -", input: "1 ff")
      == refusal("line 1: expected decimal digits, or hexadecimal ones after 0x")
    expect run_command("verify x") == refusal("\"x\": no such file or folder")
  })
}

fn any_line() -> List<u8> {
  gap = sim.one_of([" ", "  ", "\t", " \r "])
  words =
    List.filled_by(sim.one_of([2, 2, 2, 2, 2, 2, 2, 2, 0, Sim.below(4)]), _ => any_word(400, 30))
  concat([sim.one_of(["", gap]), words.join(gap), sim.one_of(["", gap, "\r", "#", " # 1 2"])])
}

test "verify agrees with the plain version" (count: u8) with scenarios {
  input = concat([List.filled_by(count % 8, _ => any_line()).join("\n"), sim.one_of(["", "\n"])])
  (output, bad_line) = plain.verify(input)
  with_tool(() => {
    write_file("generated", input)
    result = run_command("verify generated")
    expect result.stdout == output
    if bad_line is some(number) {
      expect result.exit_code == 2 and result.stderr.starts_with("karatsuba: line {number}: ")
    } else {
      expect result.exit_code == 0 and result.stderr == ""
    }
  })
}

test "verify skips a byte-order mark, but only at the start" with scenarios {
  not_digits = refusal("line 2: expected decimal digits, or hexadecimal ones after 0x")
  with_tool(() => {
    expect run_command("verify -", input: "\u{feff}1 2\n\u{feff}3 4\n")
      == CommandResult { ..not_digits, stdout: "0x1 * 0x2 = 0x2\n" }
  })
}

test "verify keeps the order and the numbers of lines in many batches" with scenarios {
  padding = " ".repeat(each(2_000, 200_000))
  lines = List.filled_by(600_000 / padding.size, i => "{i} 3{padding}\n4 {i}\n#\n").join("")
  expected = CommandResult {
    ..refusal("line {lines.count("\n") + 1}: expected two numbers"),
    stdout: plain.verify(lines).0,
  }

  with_tool(() => {
    write_file("long", "{lines}7\n{lines}8\n")
    expect run_command("verify long") == expected
  })
}

test "verify answers each line as it comes, and stops without waiting for more" with scenarios {
  with_tool(() => {
    process = start_command("verify -")
    process.type_text("2 3\n4")
    expect becomes_true(1s, () => process.stdout() == "0x2 * 0x3 = 0x6\n")
    process.type_text(" 5\nx\n")
    expect process.wait_for_exit(1s) == 2
    expect process.stdout() == "0x2 * 0x3 = 0x6\n0x4 * 0x5 = 0x14\n"
  })
}

test "verify stops if nobody reads its output" with scenarios {
  with_tool(() => {
    process = start_command("verify -")
    process.close_output()
    process.type_text("2 3\n")
    expect process.wait_for_exit(1s) == 3
  })
}
