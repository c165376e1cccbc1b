import ./made_up { row }

test "runs with the same seed are different runs if their timings differ" {
  first = Run { seed: 1, rows: [row(8, [(4, [900.0])])] }
  second = Run { seed: 1, rows: [row(8, [(4, [910.0])])] }
  expect distinct([first, second, first, second]) == [first, second]
}
