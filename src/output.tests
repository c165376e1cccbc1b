test "all that's added is written once and in order, in pieces of a bounded size" {
  var output = Output(), pieces = List<Text>(), expected = ""
  for i in 0..each(0, 1, 59, 60, 61, 200) {
    line = "{i}".pad_end(1024, '.')
    output.add(line)
    output.flush_if_full(piece => pieces.push(piece))
    expected.add(line)
  }

  output.flush(piece => pieces.push(piece))
  expect pieces.join("") == expected
  expect pieces.all(piece => 0 < piece.size <= piece_bytes)
}
