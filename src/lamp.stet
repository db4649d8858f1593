// The nightlight's end of the link.
import ./dimmer { Dimmer, bits_per_block }
import ./frame
import ./packing
import ./patterns

// Returns the blocks that tell the story.
pub fn send(story: [u8], dimmer: Dimmer) -> List<u64> {
  // The glow holds steady, whatever a block carries.
  tested claim every block in result { block.count_ones() == dimmer }

  width = bits_per_block(dimmer)
  framed = frame.wrap(story, width)
  var blocks = List.filled(framed.size * 8 / width, u64(0))
  packing.split(framed, width, edit blocks)
  patterns.unrank_all(edit blocks, dimmer)
  blocks
}
