// Reads light from any slot on, even from inside a byte.
part proofs/slots

import cursor/low_bits { bit_at }
import ./binomials { block_slots }
import ./dimmer { Dimmer, bits_per_block }
import ./packing { group_size }
import ./recording { block_bytes, carries }

pub const group_slots = group_size * block_slots

pub inline fn count(light: [u8]) -> Int { 8 * light.size }

// The slots from `start` on, in `size` bytes, as a recording would have them.
pub spec fn run_of(light: [u8], start: Int, size: Int) -> [u8] {
  opaque

  claim result.size == max(size, 0)
  claim every i in 0..size { result[i] == byte_from(light, start + 8 * i) }

  range_list(0, size).map(i => byte_from(light, start + 8 * i))
}

spec fn byte_from(light: [u8], start: Int) -> u8 {
  opaque
  if start < 0 { return 0 }
  straddling(light.get(start / 8) else 0, light.get(start / 8 + 1) else 0, start % 8)
}

spec fn straddling(low: u8, high: u8, skipped: Int) -> u8 {
  if 0 < skipped < 8 { (low >> skipped) | (high <<% (8 - skipped)) } else { low }
}

// The block that begins `skipped` slots into byte `at`. It's none if the light ends first.
pub inline fn block_from(light: [u8], at: Size, skipped: Int) -> u64? {
  require 0 <= skipped < 8
  claim (result is none) == (8 * at + skipped + block_slots > 8 * light.size)
  claim if result is some(block) { block == block_at_slot(light, 8 * at + skipped) }

  low = try light.le64(at)
  proof block_straddles_bytes(light, at, skipped)
  if skipped == 0 { return low }
  (low >> skipped) | (u64(try light.get(at + block_bytes)) <<% (block_slots - skipped))
}

// Fills `to` with the slots from `start` on, as a recording would have them.
pub simd fn copy_from(light: [u8], start: Size, edit to: [u8]) {
  require start + count(to) <= count(light)
  claim to == run_of(light, start, to.size)

  (at, skipped) = (start / 8, start % 8)
  low = light[at..][..to.size]
  if skipped == 0 { return to.copy_from(low) }
  high = light[at + 1..][..to.size]
  for i, edit byte in to { byte = (low[i] >> skipped) | (high[i] <<% (8 - skipped)) }
}
