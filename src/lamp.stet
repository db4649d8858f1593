// The nightlight's end of the link.
import chip { VectorWidth }
import cpu/simd512
import ./dimmer { Dimmer, bits_per_block }
import ./frame
import ./packing { group_size, groups_per_piece, groups_per_step }
import ./patterns
import ./recording { block_bytes, group_bytes }

// Returns the blocks that tell the story.
pub fn send(story: [u8], dimmer: Dimmer, vectors: VectorWidth = :bytes64) -> List<u64> {
  // The glow holds steady, whatever a block carries.
  tested claim every block in result { block.count_ones() == dimmer }

  width = bits_per_block(dimmer)
  framed = frame.wrap(story, width)
  var blocks = List.filled(framed.size / width * group_size, u64(0))
  blocks.parallel_chunks(groups_per_piece * group_size, (start, edit piece) => {
    bytes = framed[start / group_size * width..][..piece.size / group_size * width]
    find_blocks(bytes, dimmer, vectors, edit piece)
  })

  blocks
}

// This is `simd` so that the check of unrank_all's `require` is vectorized.
simd fn find_blocks(bytes: [u8], dimmer: Dimmer, vectors: VectorWidth, edit blocks: [u64]) {
  packing.split(bytes, bits_per_block(dimmer), edit blocks)
  patterns.unrank_all(edit blocks, dimmer, vectors)
}

// Fills `light` with the recording of some whole groups of a frame.
pub simd fn blink(bytes: [u8], dimmer: Dimmer, vectors: VectorWidth, edit light: [u8]) {
  require bytes.size % bits_per_block(dimmer) == 0
  require light.size == bytes.size / bits_per_block(dimmer) * group_bytes

  // The glow holds steady, whatever a block carries.
  tested claim every i in 0..light.size / block_bytes {
    light.load_le64(i * block_bytes).count_ones() == dimmer
  }

  simd512.enable()
  width = bits_per_block(dimmer)
  var scratch = [u64(0); groups_per_step * group_size]
  for step in 0..bytes.size.ceil_div(groups_per_step * width) {
    part = bytes.chunk_up_to(step, groups_per_step * width)
    edit blocks = scratch[..part.size / width * group_size]
    packing.split(part, width, edit blocks)
    patterns.unrank_all(edit blocks, dimmer, vectors)

    edit to = light[step * groups_per_step * group_bytes..][..blocks.size * block_bytes]
    for i, block in blocks { to.store_le64(i * block_bytes, block) }
  }
}
