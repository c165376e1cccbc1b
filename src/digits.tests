import big
import ./plain
import ./samples { Limb, any_word, limbs_of }

fn hex(number: Natural) -> Text {
  var text = "", output = Output()
  add_hex(edit output, number, piece => text.add(piece))
  output.flush(piece => text.add(piece))
  text
}

fn rewritten(word: Str) -> Text? { hex(try parse(word)) }

test rewritten {
  "0"                                         => "0x0"
  "0x0"                                       => "0x0"
  "10"                                        => "0xa"
  "0XaBc"                                     => "0xabc"
  "0x000000000000000000001"                   => "0x1"
  "0x10000000000000001"                       => "0x10000000000000001"
  "9999999999999999999"                       => "0x8ac7230489e7ffff"
  "18446744073709551615"                      => "0xffffffffffffffff"
  "18446744073709551616"                      => "0x10000000000000000"
  "00000000000000000000000000000000000000007" => "0x7"
}

test "anything but digits is refused" {
  expect parse(each("", "0x", "ff", "0xfg", "-1", "+1", "1_000", "1.0", "0x0x1", "0x-1", "١"))
    is none
}

test "digits agree with the library's big integers" (picks: List<Limb>) {
  number = Natural(limbs_of(picks))
  reference = big.Nat.from_limbs(number.limbs)
  expect hex(number) == "0x{reference.to_radix(16)}"
  expect parse(hex(number)) == number
  expect parse(reference.decimal()) == number
}

test "digits agree with the plain version" (is_long: Bool) {
  word = any_word(if is_long { 3000 } else { 100 }, odds: 3)
  number = parse(word)
  expect number.map(found => copy found.limbs) == plain.parse(word)
  if number is some(found) { expect hex(found) == plain.hex(found.limbs) }
}

test "decimal numbers are read whole at each length where their runs change" {
  groups = each(1, 47, 48, 49, 96, 97, 193, 385)
  digits = each(19 * groups - 18, 19 * groups)
  word = each("9".repeat(digits), "1".pad_end(digits, '0'), "7".pad_start(digits, '0'))
  expect parse(word).map(found => copy found.limbs) == plain.parse(word)
}
