// Operands for the tests of multiplication, and the products that they should have.
import big
import random
import sim

pub const full: u64 = 0xffff_ffff_ffff_ffff

// Long chains of carries need runs of full and empty limbs, which uniform numbers never have.
pub type Limb = zero | one | almost_full | full | other(u64)

pub fn limbs_of(picks: [Limb]) -> List<u64> {
  picks.map(pick => match pick {
    :zero => 0
    :one => 1
    :almost_full => full - 1
    :full => full
    :other(limb) => limb
  })
}

// Most limbs are full or empty, so that halves are often equal and carries run a long way.
pub fn extreme_limbs(edit rng: random.Rng, size: Size) -> List<u64> {
  List.filled_by(size, _ => [0, 0, full, full, 1, rng.next()][rng.below(6)])
}

pub fn random_limbs(edit rng: random.Rng, size: Size) -> List<u64> {
  List.filled_by(size, _ => rng.next())
}

// Operands of these sizes: the largest, ones with long carries, and ones like those that are timed.
pub fn pairs_of(edit rng: random.Rng, a_size: Size, b_size: Size) -> List<(List<u64>, List<u64>)> {
  [
    (List.filled(a_size, full), List.filled(b_size, full)),
    (extreme_limbs(edit rng, a_size), extreme_limbs(edit rng, b_size)),
    (random_limbs(edit rng, a_size), random_limbs(edit rng, b_size)),
  ]
}

// A number as a file might have it. Once in `odds` times, any byte at all replaces one of its own.
pub fn any_word(max_digits: Size, odds: Size) -> List<u8> {
  var rng = random.new(Sim.below(1 << 30))
  prefix = sim.one_of(["", "0x", "0X"])
  all_digits = if prefix == "" { "0123456789" } else { "0123456789abcdefABCDEF" }
  digits = sim.one_of([all_digits, all_digits, "0000000001", "9"])
  var word = copy prefix.bytes
  for _ in 0..=Sim.below(max_digits) { word.push(digits[rng.below(digits.size)]) }
  if Sim.below(odds) == odds - 1 { word[rng.below(word.size)] = u8(rng.below(256)) }
  word
}

// The product according to the library's big integers, padded to the operands' total size.
pub fn reference_product(a: [u64], b: [u64]) -> List<u64> {
  big.Nat.from_limbs(a).mul(big.Nat.from_limbs(b)).low_limbs(a.size + b.size)
}

// A buffer that's been used before, to show up code that expects zeros in it.
pub fn dirty(size: Size) -> List<u64> { List.filled(size, 0xdead_beef_dead_beef) }
