// A recording of the light, as it's kept in a file or passed through a pipe. It has a bit for each
// slot and nothing else: eight bytes to a block, lowest bit first.
import io
import cpu/simd512
import ./packing { group_size }

pub const block_bytes = 8
pub const group_bytes = group_size * block_bytes

pub type PartialBlock {}

pub fn read_blocks(take input: io.Reader) -> List<u64> {
  var blocks = List<u64>()
  while input.fill(block_bytes) >= block_bytes {
    whole_bytes = input.buffered().size / block_bytes * block_bytes
    blocks.append(input.buffered()[..whole_bytes].load_le64s(block => block))
    input.skip(whole_bytes)
  }

  if not input.buffered().is_empty() { fail PartialBlock {} }
  blocks
}

pub simd fn load_blocks(light: [u8], edit blocks: [u64]) {
  require blocks.size == light.size / block_bytes

  simd512.enable()
  for i, edit block in blocks { block = light.load_le64(i * block_bytes) }
}
