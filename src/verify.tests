import ./plain

test "each byte is a space, a digit or neither, as in the plain version" {
  line = "0x{"12ab".repeat(21)} {"90".repeat(21)}"
  at = each(0, 2, 7, 40, 85, 86, 87, 100, line.size - 1)
  for byte in 0..256 {
    if byte == '\n' { continue }
    var changed = copy line.bytes
    changed[at] = u8(byte)
    (output, bad_line) = plain.verify(changed)
    if bad_line is none {
      expect (product_line(changed, []) else "") == output
    } else {
      expect product_line(changed, []) fails BadLine(_)
    }
  }
}
