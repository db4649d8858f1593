// The nightlight's end of the link.
import cpu/simd512
import ./digits { digit }
import ./dimmer { Dimmer, bits_per_block }
import ./numbering { is_rank, nth_pattern }
import ./packing { group_size, groups_per_step }
import ./patterns
import ./recording { block_at, block_bytes, carries, group_bytes, is_steady }

// Replaces `light` with the recording of some whole groups of a frame. It's quickest if that's
// about the right size already.
pub simd fn blink(bytes: [u8], dimmer: Dimmer, edit light: List<u8>) {
  require bytes.size % bits_per_block(dimmer) == 0
  claim carries(light, dimmer, bytes)

  // The glow holds steady, whatever a block carries.
  claim is_steady(light, dimmer) and light.size % block_bytes == 0

  // The lamp is never fully off or fully on.
  claim every i in 0..light.size / block_bytes { 0 < block_at(light, i) < u64.max_value() }

  simd512.enable()
  width = bits_per_block(dimmer)
  groups = bytes.size / width
  light.grow_to(groups * group_bytes, 0)
  light.truncate(groups * group_bytes)
  var scratch = [u64(0); groups_per_step * group_size], done: Size = 0
  proof recording.nothing_carries_nothing(dimmer)
  while done < groups {
    invariant done <= groups and done * width <= bytes.size and light.size == groups * group_bytes
    invariant carries(light[..done * group_bytes], dimmer, bytes[..done * width])

    count = min(groups_per_step, groups - done)
    part = bytes[done * width..][..count * width]
    spec before = light[..done * group_bytes]
    edit to = light[done * group_bytes..][..count * group_bytes]
    blink_step(part, dimmer, edit scratch[..count * group_size], edit to)
    proof recording.light_joins(before, bytes[..done * width], to, part, dimmer)
    prove before + to == light[..(done + count) * group_bytes]
    prove bytes[..done * width] + part == bytes[..(done + count) * width]
    done += count
  }

  prove light[..done * group_bytes] == light and bytes[..done * width] == bytes
  proof recording.carrying_light_is_steady(light, dimmer, bytes)
}

// `blocks` is scratch space.
inline fn blink_step(bytes: [u8], dimmer: Dimmer, edit blocks: [u64], edit light: [u8]) {
  require light.size == blocks.size * block_bytes
  proved require blocks.size % group_size == 0,
    bytes.size == blocks.size / group_size * bits_per_block(dimmer)
  claim carries(light, dimmer, bytes)
  claim never panics
  claim terminates

  width = bits_per_block(dimmer)
  packing.split(bytes, width, edit blocks)
  prove every i in 0..blocks.size { is_rank(blocks[i], dimmer) } by {
    digits.digit_is_field(bytes, width, i)
  }

  patterns.unrank_all(edit blocks, dimmer)
  for i, block in blocks {
    invariant every j in 0..i { block_at(light, j) == blocks[j] }

    light.store_le64(i * block_bytes, block)
  }
}
