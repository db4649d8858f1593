// The nightlight's end of the link.
import chip { VectorWidth }
import ./dimmer { Dimmer, bits_per_block }
import ./frame
import ./packing { group_size, groups_per_piece }
import ./patterns

// Returns the blocks that tell the story.
pub fn send(story: [u8], dimmer: Dimmer, vectors: VectorWidth = :bytes64) -> List<u64> {
  // The glow holds steady, whatever a block carries.
  tested claim every block in result { block.count_ones() == dimmer }

  width = bits_per_block(dimmer)
  framed = frame.wrap(story, width)
  var blocks = List.filled(framed.size / width * group_size, u64(0))
  blocks.parallel_chunks(groups_per_piece * group_size, (start, edit piece) => {
    bytes = framed[start / group_size * width..][..piece.size / group_size * width]
    blink(bytes, dimmer, vectors, edit piece)
  })

  blocks
}

// This is `simd` so that the check of unrank_all's `require` is vectorized.
simd fn blink(bytes: [u8], dimmer: Dimmer, vectors: VectorWidth, edit blocks: [u64]) {
  packing.split(bytes, bits_per_block(dimmer), edit blocks)
  patterns.unrank_all(edit blocks, dimmer, vectors)
}
