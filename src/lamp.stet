// The nightlight's end of the link.
import cpu/simd512
import ./digits { digit }
import ./dimmer { Dimmer, bits_per_block }
import ./numbering { is_rank }
import ./packing { group_size, groups_per_step }
import ./patterns
import ./recording { block_bytes, group_bytes }

// Replaces `light` with the recording of some whole groups of a frame. It's quickest if that's
// about the right size already.
pub simd fn blink(bytes: [u8], dimmer: Dimmer, edit light: List<u8>) {
  require bytes.size % bits_per_block(dimmer) == 0

  // The glow holds steady, whatever a block carries.
  tested claim every i in 0..light.size / block_bytes {
    light.load_le64(i * block_bytes).count_ones() == dimmer
  }

  simd512.enable()
  width = bits_per_block(dimmer)
  light.grow_to(bytes.size / width * group_bytes, 0)
  light.truncate(bytes.size / width * group_bytes)
  var scratch = [u64(0); groups_per_step * group_size]
  for step in 0..bytes.size.ceil_div(groups_per_step * width) {
    part = bytes.chunk_up_to(step, groups_per_step * width)
    edit blocks = scratch[..part.size / width * group_size]
    packing.split(part, width, edit blocks)
    prove every i in 0..blocks.size { is_rank(blocks[i], dimmer) } by {
      digits.digit_is_field(part, width, i)
    }

    patterns.unrank_all(edit blocks, dimmer)

    edit to = light[step * groups_per_step * group_bytes..][..blocks.size * block_bytes]
    for i, block in blocks { to.store_le64(i * block_bytes, block) }
  }
}
