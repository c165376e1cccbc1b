// The command line itself, across the commands: the help, and repeated options.
import server/scenarios { CommandResult, read_file, run_command }
import ../main { refusal, with_tool }
import ./recommend { recommend_from, slow_start, with_candidates }
import ./saving { Saving }

test "the help never goes into a header" with scenarios {
  arguments = each(
    "recommend wide --define T --help",
    "recommend -h wide --define=T",
    "recommend wide --define 2WAY -h",
    "--help recommend wide --define T",
  )
  with_candidates(() => {
    expect run_command(arguments) == refusal("--help can't be used with --define")
  })
}

test "the help is printed without --define, and lists it" with scenarios {
  with_tool(() => {
    result = run_command("recommend --help{each("", " -- --define")}")
    expect result.exit_code == 0 and result.stderr == ""
    expect result.stdout.contains("--define NAME")
  })
}

fn given_twice(option: Str) -> CommandResult { refusal("{option} was given twice (see --help)") }

test "a second --sizes doesn't drop the first" with scenarios {
  with_tool(() => {
    expect recommend_from([slow_start()], "-s 8 {each("--sizes", "-s")} 48,64 --define T")
      == given_twice("--sizes")
  })
}

test "a second --save or --define is refused, and nothing is saved" with scenarios {
  with_tool(() => {
    expect run_command("{each(Saving.all).arguments} --save x --save y") == given_twice("--save")
    expect read_file("x") is none and read_file("y") is none

    result = run_command("recommend a b --define 2x --define T")
    expect result.exit_code == 2 and result.stdout == ""
    expect result.stderr.starts_with("karatsuba: --define")
  })
}

test "no option may be given twice, in any spelling, even with the same value" with scenarios {
  (command, option, letter, value) = each(
    ("measure", "--sizes", some("-s"), "4"),
    ("measure", "--thresholds", some("-t"), "4"),
    ("measure", "--time", none, "1ms"),
    ("measure", "--rounds", none, "6"),
    ("measure", "--seed", none, "1"),
    ("measure", "--save", none, "new"),
    ("merge a b", "--save", none, "new"),
    ("recommend a b", "--sizes", some("-s"), "16,24"),
    ("recommend a b", "--current", none, "8"),
    ("recommend a b", "--define", none, "T"),
    ("verify numbers", "--thresholds", some("-t"), "4"),
  )

  var spellings: List<Text> = ["{option} {value}", "{option}={value}"]
  if letter is some(short) { spellings.append(["{short} {value}", "{short}{value}"]) }
  with_tool(() => {
    for first in spellings {
      for second in spellings {
        expect run_command("{command} {first} {second}") == given_twice(option)
      }
    }

    expect read_file("new") is none
  })
}
