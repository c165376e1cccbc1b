import ./plain

fn outcome(lines: [u8]) -> (Text, Int?) {
  batch = run_batch(lines, [])
  var text = "", output = Output()
  for product in batch.products { product.add_line(edit output, piece => text.add(piece)) }

  output.flush(piece => text.add(piece))
  (text, batch.problem.map(_ => batch.lines_read))
}

test "each byte is a space, a digit or neither, as in the plain version" {
  line = "0x{"12ab".repeat(21)} {"90".repeat(21)}"
  at = each(0, 2, 7, 40, 85, 86, 87, 100, line.size - 1)
  for byte in 0..256 {
    var changed = copy line.bytes
    changed[at] = u8(byte)
    expect outcome(changed) == plain.verify(changed)
  }
}
