// What `measure` and `merge` do with --save, when the disk or the output fails or is shared.
import server/scenarios {
  check_all_or_nothing, check_concurrent, main_host, read_file, run_command, start_command,
  write_file,
}
import ../main { run_a, run_b, with_tool }
import ../runs { Run }
import ../saved

pub table Saving | arguments: Str {
  measure        | "measure -s 4 -t 4 --rounds 6 --seed 1"
  merge          | "merge a b"
}

table Obstacle   | path: Str {
  missing_folder | "missing/new"
  under_a_file   | "numbers/new"
  folder         | "private"
  denied         | "private/new"
  full_disk      | "new"
  failing_disk   | "new"
}

// Returns a command whose save will fail.
fn obstructed(saving: Saving, obstacle: Obstacle) -> Text {
  write_file("private/other", "")
  main_host().edit_disk(disk => match obstacle {
    :denied => disk.denied.push(obstacle.path)
    :full_disk => disk.free_bytes = 0
    :failing_disk => disk.write_errors_one_in = 1
    :missing_folder | :under_a_file | :folder => {}
  })

  "{saving.arguments} --save {obstacle.path}"
}

test "whatever prevents a save, the user is told, and still gets the report" with scenarios {
  (saving, obstacle) = (each(Saving.all), each(Obstacle.all))
  with_tool(() => {
    result = run_command(obstructed(saving, obstacle))
    expect result.stdout == run_command(saving.arguments).stdout
    expect result.exit_code == 3 and result.stderr.contains("the report wasn't saved")
  })
}

test "the message names all that was lost, and nothing else" with scenarios {
  (saving, obstacle) = (each(Saving.all), each(Obstacle.all))
  (is_save_lost, is_output_lost) = (each(true, false), each(true, false))
  with_tool(() => {
    process = start_command(
      if is_save_lost { obstructed(saving, obstacle) } else { "{saving.arguments} --save new" }
    )

    if is_output_lost { process.close_output() }
    expect process.wait_for_exit(1m) == if is_save_lost or is_output_lost { 3 } else { 0 }
    expect (read_file("new") is none) == is_save_lost
    expect process.stderr().contains("the report wasn't saved") == is_save_lost
    expect process.stderr().contains("the output is incomplete") == is_output_lost
  })
}

test "a report is saved even if nobody reads the output" with scenarios {
  with_tool(() => {
    process = start_command("merge a b --save both")
    process.close_output()
    expect process.wait_for_exit(1m) == 3
    expect read_file("both") == saved.encode([run_a, run_b])
  })
}

test "whatever fails, a saved report is the old one or the new one" with scenarios {
  with_tool(() => {
    write_file("both", saved.encode([Run { ..run_a, seed: 3 }]))
    check_all_or_nothing("merge a b --save both", reads: ["show both"])
  })
}

table Concurrent | arguments: Str {
  save_one       | "merge a --save both"
  save_two       | "merge a b --save both"
  show           | "show both"
}

test "two commands at once act as if one ran after the other" (
  first: Concurrent,
  second: Concurrent,
) with scenarios {
  with_tool(() => check_concurrent(first.arguments, second.arguments))
}
