// Reads light from any slot on, even from inside a byte.
import ./binomials { block_slots }
import ./recording { block_bytes }

pub inline fn count(light: [u8]) -> Int { 8 * light.size }

// The block that begins at this slot.
pub inline fn block_from(light: [u8], start: Int) -> u64 {
  require 0 <= start, start + block_slots <= count(light)

  (at, skipped) = (start / 8, start % 8)
  low = light.load_le64(at)
  if skipped == 0 { return low }
  (low >> skipped) | (u64(light[at + block_bytes]) <<% (block_slots - skipped))
}

// Fills `to` with the whole blocks from this slot on, as a recording would have them.
pub fn copy_blocks(light: [u8], start: Int, edit to: [u8]) {
  require 0 <= start, start + count(to) <= count(light), to.size % block_bytes == 0

  for i in 0..to.size / block_bytes {
    to.store_le64(i * block_bytes, block_from(light, start + i * block_slots))
  }
}
