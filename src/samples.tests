// Operands for the tests of multiplication, and the products that they should have.
import big

pub const full: u64 = 0xffff_ffff_ffff_ffff

// Long chains of carries need runs of full and empty limbs, which uniform numbers never have.
pub type Limb = zero | one | almost_full | full | other(u64)

pub fn limbs_of(picks: [Limb]) -> List<u64> {
  picks.map(pick => match pick {
    :zero => 0
    :one => 1
    :almost_full => full - 1
    :full => full
    :other(limb) => limb
  })
}

// The product according to the library's big integers, padded to the operands' total size.
pub fn reference_product(a: [u64], b: [u64]) -> List<u64> {
  big.Nat.from_limbs(a).mul(big.Nat.from_limbs(b)).low_limbs(a.size + b.size)
}

// A buffer that's been used before, to show up code that expects zeros in it.
pub fn dirty(size: Size) -> List<u64> { List.filled(size, 0xdead_beef_dead_beef) }
