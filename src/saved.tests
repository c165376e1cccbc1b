import ./made_up { row }

const sample =
  `{"runs":[{"seed":7,"rows":[{"limbs":8,"schoolbook":{"rounds_ns":[60.5],"overhead_ns":1},`
    + `"karatsuba":{"rounds_ns":[600],"overhead_ns":1},`
    + `"hybrids":[{"threshold":4,"times":{"rounds_ns":[90],"overhead_ns":1}},`
    + `{"threshold":6,"times":{"rounds_ns":[70],"overhead_ns":1}}]}]}]}`

test "a report reads back exactly" (seed: Int, nanoseconds: u32) {
  run = Run { seed, rows: [row(8, [(4, [F64(nanoseconds) / 7.0])]), row(9, [])] }
  expect decode(encode([run, run])) == [run, run]
}

test "the format is plain JSON" { expect encode(decode(sample)) == "{sample}\n" }

test "a report that no run could have made is refused" {
  damaged = each(
    `{"runs":[]}`,
    "\{}",
    sample[..100],
    sample.replace("[60.5]", "[]"),
    sample.replace("[60.5]", "[-1]"),
    sample.replace("[60.5]", "[1e999]"),
    sample.replace(`"limbs":8`, `"limbs":0`),
    sample.replace(`"threshold":6`, `"threshold":4`),
  )

  expect decode(damaged) fails json.Error { .. }
}

test "any time or overhead is refused if it's infinite, and read as 0 if it's -0.0" {
  var timed = row(8, [(4, [90.0]), (6, [70.0])])
  edit times = match each(0..4) {
    0 => timed.schoolbook
    1 => timed.karatsuba
    2 => timed.hybrids[0].times
    else => timed.hybrids[1].times
  }

  if each(true, false) { times.overhead_ns = 0.5 } else { times.rounds_ns[each(0, 19)] = 0.5 }
  text = encode([Run { seed: 1, rows: [row(4, []), timed] }])
  expect decode(text.replace("0.5", `"Infinity"`)) fails ordinary.InfiniteTime {}
  expect encode(decode(text.replace("0.5", "-0.0"))) == text.replace("0.5", "0")
}
