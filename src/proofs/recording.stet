part of recording

pub proof fn nothing_carries_nothing(dimmer: Dimmer) { claim carries([], dimmer, []) }

pub proof fn blocks_join(first: [u8], second: [u8]) {
  require first.size % block_bytes == 0

  spec count = first.size / block_bytes
  claim every i in 0..count { block_at(first + second, i) == block_at(first, i) }

  claim every i in count..(first + second).size / block_bytes {
    block_at(first + second, i) == block_at(second, i - count)
  }
}

// Light can be made, and read, a stretch at a time.
pub proof fn light_joins(
  first: [u8],
  first_bytes: [u8],
  second: [u8],
  second_bytes: [u8],
  dimmer: Dimmer,
) {
  require carries(first, dimmer, first_bytes), carries(second, dimmer, second_bytes)
  claim carries(first + second, dimmer, first_bytes + second_bytes)

  width = bits_per_block(dimmer)
  bytes = first_bytes + second_bytes
  groups = first.size / group_bytes
  more = second.size / group_bytes
  blocks_join(first, second)
  digits.digits_of_groups(bytes, width, 0, groups)
  digits.digits_of_groups(bytes, width, groups, more)
}

// Groups `from` to `to` of some light carry the same part of its bytes.
pub proof fn light_splits(light: [u8], dimmer: Dimmer, bytes: [u8], from: Int, to: Int) {
  require carries(light, dimmer, bytes), 0 <= from <= to <= light.size / group_bytes

  spec width = bits_per_block(dimmer)
  claim 0 <= from * width <= to * width <= bytes.size
  claim carries(
    light[from * group_bytes..to * group_bytes],
    dimmer,
    bytes[from * width..to * width],
  )

  digits.digits_of_groups(bytes, width, from, to - from)
}

pub proof fn block_has_digit(light: [u8], dimmer: Dimmer, bytes: [u8], i: Int) {
  require carries(light, dimmer, bytes), 0 <= i < light.size / block_bytes

  spec width = bits_per_block(dimmer)
  claim block_at(light, i).count_ones() == dimmer
  claim numbering.pattern_rank(block_at(light, i)) == digit(bytes, width, i)
    and digit(bytes, width, i) < 1 << width

  unfold carries(light, dimmer, bytes)
  digits.digit_is_field(bytes, width, i)
  numbering.pattern_has_rank(digit(bytes, width, i), dimmer)
}

pub proof fn carrying_light_is_steady(light: [u8], dimmer: Dimmer, bytes: [u8]) {
  require carries(light, dimmer, bytes)
  claim light.size % group_bytes == 0
    and bytes.size == light.size / group_bytes * bits_per_block(dimmer)
  claim is_steady(light, dimmer)

  prove every i in 0..light.size / block_bytes { block_at(light, i).count_ones() == dimmer } by {
    block_has_digit(light, dimmer, bytes, i)
  }
}

// No light carries two frames.
pub proof fn light_has_one_meaning(light: [u8], dimmer: Dimmer, a: [u8], b: [u8]) {
  require carries(light, dimmer, a), carries(light, dimmer, b)
  claim a == b

  width = bits_per_block(dimmer)
  count = light.size / block_bytes
  prove every i in 0..count { digit(a, width, i) == digit(b, width, i) } by {
    block_has_digit(light, dimmer, a, i)
    block_has_digit(light, dimmer, b, i)
  }

  digits.same_digits_are_same_bytes(a, b, width, count)
}
