// Cuts input that comes in chunks into batches of whole lines.

const byte_order_mark = "\u{feff}"

// `partial` is the start of a line whose end hasn't come yet.
pub type Cutter { partial: List<u8> = [], is_at_start: Bool = true, has_ended: Bool = false }

pub fn Cutter.new() -> Cutter { Cutter {} }

// Returns the next batch, or none at the end. It reads only until it has a whole line, so someone
// who types a line gets the answer at once. A byte-order mark at the start is dropped.
pub fn Cutter.next<E>(edit self, read_chunk: fn() -> List<u8>? fails E) -> List<u8>? {
  var lines = replace(edit @partial, [])
  while not @has_ended {
    if read_chunk() is some(chunk) {
      end = (chunk.find_last('\n') else chunk.size - 1) + 1
      lines.extend(chunk[..end])
      @partial.extend(chunk[end..])
      if lines.ends_with("\n") { break }
    } else {
      @has_ended = true
    }
  }

  if lines.is_empty() { return none }
  if @is_at_start and lines.starts_with(byte_order_mark) {
    lines.remove_range(0, byte_order_mark.size)
  }

  @is_at_start = false
  lines
}
