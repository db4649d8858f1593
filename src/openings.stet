// Passes quickly over the slots where no telling can start.
//
// A telling opens with its story's length, in 64 bits, and no story is longer than its light. So
// the last block that carries only the length has a small rank, and its high slots are dark.
import ./binomials { block_slots, choose }
import ./dimmer { Dimmer, bits_per_block }
import ./recording { block_bytes }
import ./slots

// It has a probe for each setting, from 1 up.
pub type Sieve { light: [u8], probes: [Probe; block_slots - 1] }

// In a telling, the block at this place has no lit slot above `top`.
data Probe { place: Place, top: Slot }

type Place = Int where 0 <= it <= 9
type Slot = Int where 0 <= it < block_slots

pub fn Sieve.new(light: [u8]) -> Sieve {
  var probes = [Probe { place: 0, top: 0 }; block_slots - 1]
  for i, edit probe in probes { probe = Probe.new(i + 1, light.size) }
  Sieve { light, probes }
}

fn Probe.new(dimmer: Dimmer, max_length: Size) -> Probe {
  width = bits_per_block(dimmer)
  place = 64 / width - 1
  max_rank = u64(max_length) >> (place * width)

  // A block's rank is at least the term of its highest lit slot.
  var top: Slot = block_slots - 1
  while choose(top, dimmer) > max_rank { top -= 1 }
  Probe { place, top }
}

// Returns the first slot from `from` on where a telling might start, and its setting.
pub simd fn Sieve.next(self, from: Size) -> (Size, Dimmer)? {
  for at in from / 8..@light.size - block_bytes + 1 {
    for skipped in 0..8 {
      if @setting_at(at, skipped) is some(dimmer) and 8 * at + skipped >= from {
        return (8 * at + skipped, dimmer)
      }
    }
  }

  none
}

inline fn Sieve.setting_at(self, at: Size, skipped: Int) -> Dimmer? {
  dimmer = try Dimmer.of((try slots.block_from(@light, at, skipped)).count_ones())
  probe = @probes[dimmer - 1]
  block = try slots.block_from(@light, at + probe.place * block_bytes, skipped)
  if block >> probe.top <= 1 and block.count_ones() == dimmer { dimmer } else { none }
}
