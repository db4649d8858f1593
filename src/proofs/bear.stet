part of bear

// Whether the light has no wrongly lit block, and its whole groups have no unused pattern.
pub spec fn is_sound(light: [u8], dimmer: Dimmer) -> Bool {
  is_steady(light, dimmer) and every i in 0..light.size / group_bytes * group_size {
    pattern_rank(block_at(light, i)) < 1 << bits_per_block(dimmer)
  }
}

spec fn whole_groups(light: [u8]) -> [u8] { light[..light.size / group_bytes * group_bytes] }

// A flaw has been found just if there is one. Otherwise these bytes are what the light carries.
spec fn is_read(light: [u8], dimmer: Dimmer, is_flawless: Bool, bytes: [u8]) -> Bool {
  opaque
  is_flawless == is_sound(light, dimmer)
    and (not is_flawless or carries(whole_groups(light), dimmer, bytes))
}

proof fn ranks_are_read(light: [u8], dimmer: Dimmer, bytes: [u8]) {
  spec width = bits_per_block(dimmer)
  spec count = light.size / group_bytes * group_size

  require is_steady(light, dimmer), bytes.size == light.size / group_bytes * width
  require every i in 0..count { pattern_rank(block_at(light, i)) == digit(bytes, width, i) }

  claim is_read(light, dimmer, true, bytes)

  whole = whole_groups(light)
  prove every i in 0..count { pattern_rank(block_at(light, i)) < 1 << width } by {
    digits.digit_is_field(bytes, width, i)
  }

  prove every i in 0..count {
    block_at(whole, i) == nth_pattern(digit(bytes, width, i), dimmer)
  } by {
    loads_same(whole, 8 * i, light, 8 * i)
    numbering.rank_has_pattern(block_at(light, i))
  }

  unfold carries(whole, dimmer, bytes)
  unfold is_read(light, dimmer, true, bytes)
}

proof fn soundness_joins(first: [u8], second: [u8], dimmer: Dimmer) {
  require first.size % group_bytes == 0

  spec light = first + second
  claim is_sound(light, dimmer) == (is_sound(first, dimmer) and is_sound(second, dimmer))

  count = first.size / block_bytes
  recording.blocks_join(first, second)
  prove every i in 0..second.size / block_bytes {
    block_at(second, i) == block_at(light, count + i)
  }

  prove is_steady(light, dimmer) == (is_steady(first, dimmer) and is_steady(second, dimmer))
}

proof fn readings_join(
  first: [u8],
  first_is_flawless: Bool,
  first_bytes: [u8],
  second: [u8],
  second_is_flawless: Bool,
  second_bytes: [u8],
  dimmer: Dimmer,
) {
  require first.size % group_bytes == 0 or second.is_empty()
  require is_read(first, dimmer, first_is_flawless, first_bytes),
    is_read(second, dimmer, second_is_flawless, second_bytes)

  spec is_flawless = first_is_flawless and second_is_flawless
  claim is_read(first + second, dimmer, is_flawless, first_bytes + second_bytes)

  if not second.is_empty() { soundness_joins(first, second, dimmer) }

  prove whole_groups(first + second) == whole_groups(first) + whole_groups(second)
  if is_flawless {
    recording.light_joins(
      whole_groups(first),
      first_bytes,
      whole_groups(second),
      second_bytes,
      dimmer,
    )
  }
}

pub proof fn carrying_light_is_sound(light: [u8], dimmer: Dimmer, sent: [u8]) {
  require carries(light, dimmer, sent)
  claim is_sound(light, dimmer)

  recording.carrying_light_is_steady(light, dimmer, sent)
  prove every i in 0..light.size / block_bytes {
    pattern_rank(block_at(light, i)) < 1 << bits_per_block(dimmer)
  } by {
    recording.block_has_digit(light, dimmer, sent, i)
  }
}

proof fn light_is_read_as_sent(
  light: [u8],
  dimmer: Dimmer,
  is_flawless: Bool,
  bytes: [u8],
  sent: [u8],
) {
  require is_read(light, dimmer, is_flawless, bytes), carries(light, dimmer, sent)
  claim is_flawless and bytes == sent

  carrying_light_is_sound(light, dimmer, sent)
  recording.light_has_one_meaning(light, dimmer, bytes, sent)
}

// The bear's checks pass just if the light is a recording.
proof fn verdict_is_right(light: [u8], dimmer: Dimmer, is_flawless: Bool, bytes: [u8]) {
  require is_read(light, dimmer, is_flawless, bytes)

  spec sent = frame_of(story_in(bytes), bits_per_block(dimmer))
  claim carries(light, dimmer, sent)
    == (is_flawless and bytes == sent and light.size % group_bytes == 0)
  claim if carries(light, dimmer, sent) { light.size >= group_bytes and is_steady(light, dimmer) }

  if carries(light, dimmer, sent) {
    light_is_read_as_sent(light, dimmer, is_flawless, bytes, sent)
  }
}

// Partway through clean light, the bear has returned as much of the story as has been sent.
pub proof fn keeps_up_with_lamp(bear: Bear, dimmer: Dimmer, sent: [u8]) {
  require carries(bear.light, dimmer, sent), bear.dimmer == dimmer
  claim bear.story == story_in(sent)

  light_is_read_as_sent(bear.light, dimmer, bear.flaw is none, bear.unwrapper.frame, sent)
}

pub proof fn story_fits(bear: Bear) { claim bear.story.size <= u64.max_value() }
