// How bytes are read as numbers of a few bits each. The proofs tie the packing code to these
// definitions, and the program runs none of them.
part proofs/digits

import cursor/low_bits { bit_at, number_at }

// The number in the `width` bits from bit `i * width` on. A byte's lowest bit comes first, and so
// does a number's. Bits past the end count as 0.
pub spec fn digit(bytes: [u8], width: Int, i: Int) -> Int {
  opaque
  number_at(bytes, i * width, width)
}
