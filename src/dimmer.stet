// The dimmer's settings, and how much a block carries at each.
import ./binomials { binomial, block_slots, choose }

// The number of lit slots in each block. It stops short of fully off and fully on.
pub type Dimmer = Int where 1 <= it <= block_slots - 1

// How many bits of the story a block carries.
pub type Width = Int where 6 <= it <= 60

// Returns the most bits for which every number has a pattern of its own.
pub fn bits_per_block(dimmer: Dimmer) -> Width {
  claim 1 << result <= binomial(block_slots, dimmer) < 2 << result

  choose(block_slots, dimmer).bit_width() - 1
}
