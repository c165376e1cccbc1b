import ./samples { dirty, full }

fn distance_of(number: [u64]) -> (List<u64>, Bool) {
  var distance = dirty(number.size.ceil_div(2))
  is_negative = set_distance(edit distance, number)
  (distance, is_negative)
}

test distance_of {
  [7, 2]       => ([5], false)
  [2, 7]       => ([5], true)
  [7, 7]       => ([0], false)
  [0, 1, 1, 0] => ([full, 0], false)
  [1, 0, 0, 1] => ([full, 0], true)
  [2, 9, 7, 9] => ([5, 0], true)
  [2, 1, 7]    => ([full - 4, 0], false)
  [2, 0, 7]    => ([5, 0], true)
}

fn plus_small(take sum: List<u64>, amount: Int) -> List<u64> {
  add_small(edit sum, amount)
  sum
}

test plus_small {
  [], 1                 => []
  [5, 5], -1            => [4, 5]
  [full, full, 5, 5], 3 => [2, 0, 6, 5]
  [0, 0, 5, 5], -1      => [full, full, 4, 5]
  [full, full], 1       => [0, 0]
  [0, 0], -1            => [full, full]
}
