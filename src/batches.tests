type Piece = digit | newline | mark

// The batches of `input`, if it comes in chunks of these sizes and then one of all the rest.
fn batches_of(input: [u8], sizes: [u8]) -> List<List<u8>> {
  var chunks = Deque<List<u8>>(), at = 0
  for size in sizes {
    end = min(at + size % 8, input.size)
    chunks.push_back(copy input[at..end])
    at = end
  }

  chunks.push_back(copy input[at..])
  var cutter = Cutter(), found = List<List<u8>>()
  while cutter.next(() => chunks.pop_front()) is some(batch) { found.push(batch) }
  found
}

test "batches have all the input, and no line is cut" (pieces: List<Piece>, sizes: List<u8>) {
  input = pieces
    .map(piece => match piece {
      :digit => "1"
      :newline => "\n"
      :mark => byte_order_mark
    })
    .join("")
  found = batches_of(input, sizes)
  expect found.flatten() == input.trim_prefix(byte_order_mark).bytes
  expect found.first_items(max(found.size - 1, 0)).all(batch => batch.ends_with("\n"))
}
