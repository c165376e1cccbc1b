// Shares verify's batches of lines among the cores, and hands on their results in order.
import cores
import ./batches { Cutter }
import ./verify { Batch }

// `long_batch` is one that was set aside, to be run once those before it have finished.
type Input<Source> { source: Source, cutter: Cutter, long_batch: List<u8>? = none }

// Returns none at the end of the input, and at a long batch, which it sets aside.
fn Input.next_batch<Source, E>(
  edit self,
  read_chunk: fn(edit Source) -> List<u8>? fails E,
) -> List<u8>? {
  lines = try @cutter.next(() => read_chunk(edit @source))
  if not verify.is_long(lines) { return lines }
  @long_batch = lines
  none
}

// Each core runs a batch of its own, except that a long batch has them all. `finish` is given each
// batch in turn, with a count of lines for it to keep, which starts at 0.
pub fn run_batches<Source: Owned, E: Copy>(
  take source: Source,
  read_chunk: concurrent fn(edit Source) -> List<u8>? fails E,
  thresholds: [Int],
  finish: concurrent fn(edit Int, take Batch) fails E,
) {
  var input = Input { source, cutter: Cutter() }, line_number = 0
  loop {
    (line_number, input) = cores.fold_stream(
      input,
      (edit unread) => unread.next_batch(read_chunk),
      :in_order,
      line_number,
      lines => verify.run_batch(lines, thresholds),
      finish,
    )

    long_batch = input.long_batch.take() else return
    finish(edit line_number, verify.run_batch(long_batch, thresholds))
  }
}
