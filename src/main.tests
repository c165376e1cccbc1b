// Runs the real main on a simulated machine, for the tests in commands/.
import server/scenarios { CommandResult }
import ./made_up { paced_run }

pub const numbers =
  "# a comment\n6 7\r\n\n  0xFFFFFFFFFFFFFFFF\t18446744073709551615 # full\n0 0x12"

// The runs in the reports a and b. It takes both to have enough rounds.
pub const run_a = paced_run(1, [(8, :loss), (16, :win), (24, :win)], rounds: 3)
pub const run_b = Run { ..run_a, seed: 2 }

// The machine starts with the files numbers, a and b.
pub fn with_tool(scene: fn()) {
  (a, b) = (saved.encode([run_a]), saved.encode([run_b]))
  scenarios.run(main, autostart: false, files: [("numbers", numbers), ("a", a), ("b", b)], scene)
}

pub fn refusal(message: Str) -> CommandResult {
  CommandResult { exit_code: 2, stderr: "karatsuba: {message}\n" }
}
