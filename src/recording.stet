// A recording of the light, as it's kept in a file or passed through a pipe. It has a bit for each
// slot and nothing else: eight bytes to a block, lowest bit first.
part proofs/recording

import cpu/simd512
import ./digits { digit }
import ./dimmer { Dimmer, bits_per_block }
import ./frame { frame_of }
import ./numbering { nth_pattern }
import ./packing { group_size }

pub const block_bytes = 8
pub const group_bytes = group_size * block_bytes

pub type Blocks = Int where it >= 0

pub spec fn block_at(light: [u8], i: Int) -> u64 {
  require 0 <= i < light.size / block_bytes

  light.load_le64(i * block_bytes)
}

// Whether every block has exactly this many lit slots.
pub spec fn is_steady(light: [u8], lit: Int) -> Bool {
  every i in 0..light.size / block_bytes { block_at(light, i).count_ones() == lit }
}

// Whether the light is whole groups of blocks, whose ranks are the digits of these bytes.
pub spec fn carries(light: [u8], dimmer: Dimmer, bytes: [u8]) -> Bool {
  opaque
  width = bits_per_block(dimmer)
  light.size % group_bytes == 0
    and bytes.size == light.size / group_bytes * width
    and every i in 0..light.size / block_bytes {
      block_at(light, i) == nth_pattern(digit(bytes, width, i), dimmer)
    }
}

// Whether this is the story's light at this setting, in the format that README.md gives.
pub spec fn is_recording(light: [u8], story: [u8], dimmer: Dimmer) -> Bool {
  carries(light, dimmer, frame_of(story, bits_per_block(dimmer)))
}

// How many blocks the recording of a story of this size has.
pub spec fn blocks_in(story_size: Int, dimmer: Dimmer) -> Int {
  frame.size_of_frame(story_size, bits_per_block(dimmer)) / bits_per_block(dimmer) * 8
}

pub fn blocks_for(story_size: Size, dimmer: Dimmer) -> Blocks {
  claim result == blocks_in(story_size, dimmer)

  width = bits_per_block(dimmer)
  frame.size_for(story_size, width) / width * group_size
}

pub simd fn load_blocks(light: [u8], edit blocks: [u64]) {
  require blocks.size == light.size / block_bytes
  claim every i in 0..blocks.size { blocks[i] == block_at(light, i) }

  simd512.enable()
  for i, edit block in blocks { block = light.load_le64(i * block_bytes) }
}
