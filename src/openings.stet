// Passes quickly over the slots where no telling can start.
//
// A telling opens with its story's length, in 64 bits, and no story is longer than its light. So
// the last block that carries only the length has a small rank, and its high slots are dark.
part proofs/openings

import ./binomials { binomial, block_slots, choose }
import ./digits
import ./dimmer { Dimmer, bits_per_block }
import ./numbering { pattern_rank }
import ./recording { block_bytes }
import ./slots { block_at_slot }

// It has a probe for each setting, from 1 up.
pub type Sieve { pub readonly light: [u8], probes: [Probe; block_slots - 1] }
  claim every i in 0..block_slots - 1 { @probes[i].suits(i + 1, @light.size) }

// In a telling, the block at this place has no lit slot above `top`.
data Probe { place: Place, top: Slot }

type Place = Int where 0 <= it <= 9
type Slot = Int where 0 <= it < block_slots

pub fn Sieve.new(light: [u8]) -> Sieve {
  claim result.light == light

  var probes = [Probe { place: 0, top: 0 }; block_slots - 1]
  for i in 0..block_slots - 1 { probes[i] = Probe.new(i + 1, light.size) }

  Sieve { light, probes }
}

fn Probe.new(dimmer: Dimmer, max_length: Size) -> Probe {
  claim result.suits(dimmer, max_length)

  width = bits_per_block(dimmer)
  place = 64 / width - 1
  max_rank = u64(max_length) >> (place * width)

  // A block's rank is at least the term of its highest lit slot.
  var top: Slot = block_slots - 1
  prove place == place_for(dimmer) and max_rank == max_rank_for(dimmer, max_length)
  while choose(top, dimmer) > max_rank { top -= 1 }

  Probe { place, top }
}

// Returns the first slot from `from` on where a telling might start, and its setting.
pub simd fn Sieve.next(self, from: Size) -> (Size, Dimmer)? {
  claim if result is some((start, _)) { from <= start <= 8 * @light.size }
  claim every start in from..8 * @light.size {
    every dimmer: Dimmer {
      if might_open(@light, start, dimmer) {
        result is some((found, setting)) and (found < start or (found, setting) == (start, dimmer))
      }
    }
  }

  for at in from / 8..@light.size - block_bytes + 1 {
    invariant @has_none(from, 8 * at)

    for skipped in 0..8 {
      invariant @has_none(from, 8 * at + skipped)

      if @setting_at(at, skipped) is some(dimmer) and 8 * at + skipped >= from {
        return (8 * at + skipped, dimmer)
      }
    }
  }

  none
}

inline fn Sieve.setting_at(self, at: Size, skipped: Int) -> Dimmer? {
  require 0 <= skipped < 8
  claim every dimmer: Dimmer {
    if might_open(@light, 8 * at + skipped, dimmer) { result == dimmer }
  }

  dimmer = try Dimmer.of((try slots.block_from(@light, at, skipped)).count_ones())
  probe = @probes[dimmer - 1]
  block = try slots.block_from(@light, at + probe.place * block_bytes, skipped)
  proof if probe.top < 63 and might_open(@light, 8 * at + skipped, dimmer) {
    small_rank_has_dark_top(block, probe.top)
  }

  if block >> probe.top <= 1 and block.count_ones() == dimmer { dimmer } else { none }
}
