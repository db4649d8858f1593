// Reads light from any slot on, even from inside a byte.
import ./binomials { block_slots }
import ./packing { group_size }
import ./recording { block_bytes }

pub const group_slots = group_size * block_slots

pub inline fn count(light: [u8]) -> Int { 8 * light.size }

// The block that begins `skipped` slots into byte `at`. It's none if the light ends first.
pub inline fn block_from(light: [u8], at: Size, skipped: Int) -> u64? {
  require 0 <= skipped < 8

  low = try light.le64(at)
  if skipped == 0 { return low }
  (low >> skipped) | (u64(try light.get(at + block_bytes)) <<% (block_slots - skipped))
}

// Fills `to` with the slots from `start` on, as a recording would have them.
pub simd fn copy_from(light: [u8], start: Size, edit to: [u8]) {
  require start + count(to) <= count(light)

  (at, skipped) = (start / 8, start % 8)
  low = light[at..][..to.size]
  if skipped == 0 { return to.copy_from(low) }
  high = light[at + 1..][..to.size]
  for i, edit byte in to { byte = (low[i] >> skipped) | (high[i] <<% (8 - skipped)) }
}
