// Text on its way out, which is written in pieces so that a long number needn't be held whole.
import codec

// Output is written once there's this much.
const piece_bytes = 60 * 1024

pub type Output { pending: Text, written: ProofOnly<List<u8>> }

pub fn Output.new() -> Output {
  claim result.contents() == []

  var pending = ""
  pending.reserve(piece_bytes + 4096)
  Output { pending, written: proof_only([]) }
}

// All that was added, whether or not it has been written yet.
pub spec fn Output.contents(self) -> [u8] { @written + @pending }

pub fn Output.add(edit self, text: Str) {
  claim @contents() == (old self).contents() + text

  @pending.add(text)
}

pub fn Output.add_hex(edit self, bytes: [u8]) {
  claim @contents() == (old self).contents() + codec.hex_of(bytes)

  codec.add_hex(edit @pending, bytes)
}

pub fn Output.flush_if_full<E>(edit self, write: fn(Str) fails E) {
  claim @contents() == (old self).contents()

  if @pending.size >= piece_bytes { @flush(write) }
}

pub fn Output.flush<E>(edit self, write: fn(Str) fails E) {
  claim @contents() == (old self).contents()

  if @pending.is_empty() { return }
  write(@pending)
  @written = proof_only(@written + @pending)
  @pending.clear()
}
