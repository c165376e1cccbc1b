fn listed(text: Str) -> List<Count>? { (try Counts.read(text)).list() }

test "counts and ranges are expanded, sorted and listed once" {
  expect listed("7") == [7]
  expect listed("3..6") == [3, 4, 5, 6]
  expect listed("5..5") == [5]
  expect listed("8..24:8") == [8, 16, 24]
  expect listed("8..23:8") == [8, 16]
  expect listed("32,4,2..5,4") == [2, 3, 4, 5, 32]
}

test "counts have just those that they list" {
  text = each("7", "3..6", "8..24:8", "9..23:8", "32,4,2..5,10..20:3")
  counts = Counts.read(text) else panic("it's well formed")
  for count in 1..40 { expect counts.has(count) == counts.list().has(count) }
}

test "a malformed list is refused" {
  text = each("", "0", "-4", "4,", "8..", "..8", "8..4", "4..8:0", "4..8:", "4:2", "1..2..3", "a")
  expect listed(text) is none
}

test "the largest count is 2^46" {
  expect listed("70368744177664") == [1 << 46]
  expect listed("70368744177665") is none
}

test "counts print as they were written" {
  text = "4,8..12,16..64:8"
  expect Counts.read(text).map(counts => "{counts}") == text
}
