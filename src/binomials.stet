// The table of binomial coefficients that the lamp and the bear share.
part proofs/binomials

// A block is one machine word, with a bit for each slot.
pub const block_slots = 64

pub type Count = Int where 0 <= it <= block_slots

// A count of lit slots, up to half of a block.
pub type SparseCount = Int where 1 <= it <= block_slots / 2

// It's indexed by the number chosen first, since a search for a lit slot keeps that fixed. The
// largest entry, C(64, 32), is below 2^61.
const coefficients = pascals_triangle()

fn pascals_triangle() -> [[u64; block_slots + 1]; block_slots + 1] {
  var rows = [[u64(0); block_slots + 1]; block_slots + 1]
  for slots in 0..=block_slots {
    rows[0][slots] = 1
    for lit in 1..=slots {
      rows[lit][slots] = rows[lit - 1][slots - 1] + rows[lit][slots - 1]
    }
  }

  rows
}

// How many ways there are to light `lit` of `slots` slots. The last slot is either dark or lit.
pub spec fn binomial(slots: Int, lit: Int) -> Int {
  opaque

  decreases slots
  claim result >= 0

  if slots <= 0 { Int(lit == 0) } else { binomial(slots - 1, lit) + binomial(slots - 1, lit - 1) }
}

// Returns how many ways there are to light `lit` of `slots` slots, which is 0 if there are too few.
pub inline fn choose(slots: Count, lit: Count) -> u64 {
  claim result == binomial(slots, lit)

  proof table_is_right(slots, lit)
  coefficients[lit][slots]
}
