part of openings

// The last block that carries only the length, and the highest rank that it can have.
spec fn place_for(dimmer: Dimmer) -> Int {
  opaque

  claim 0 <= result <= 9 and (result + 1) * bits_per_block(dimmer) <= 64
  claim 0 <= result * bits_per_block(dimmer) < 64

  64 / bits_per_block(dimmer) - 1
}

spec fn max_rank_for(dimmer: Dimmer, max_length: Int) -> Int {
  opaque
  max_length >> (place_for(dimmer) * bits_per_block(dimmer))
}

spec fn Probe.suits(self, dimmer: Dimmer, max_length: Int) -> Bool {
  @place == place_for(dimmer)
    and (@top == 63 or binomial(@top + 1, dimmer) > max_rank_for(dimmer, max_length))
}

// This is all that the sieve asks of a telling's start.
pub spec fn might_open(light: [u8], start: Int, dimmer: Dimmer) -> Bool {
  probed = start + place_for(dimmer) * block_slots
  0 <= start
    and probed + block_slots <= 8 * light.size
    and block_at_slot(light, start).count_ones() == dimmer
    and block_at_slot(light, probed).count_ones() == dimmer
    and pattern_rank(block_at_slot(light, probed)) <= max_rank_for(dimmer, light.size)
}

spec fn Sieve.has_none(self, from: Int, to: Int) -> Bool {
  every start in from..to {
    every dimmer: Dimmer { not might_open(@light, start, dimmer) }
  }
}

proof fn small_rank_has_dark_top(block: u64, top: Int) {
  require 0 <= top < 63, pattern_rank(block) < binomial(top + 1, block.count_ones())
  claim block >> top <= 1

  if block >> top > 1 {
    highest = block.bit_width() - 1
    prove top < highest < 64
    prove numbering.low_slots(block, highest + 1) == block and has_bit(block, highest)
    numbering.slot_adds_its_term(block, highest)
    numbering.one_more_slot(block, highest)
    binomials.grows_with_slots(top + 1, highest, block.count_ones())
  }
}

pub proof fn frame_might_open(light: [u8], start: Int, end: Int, dimmer: Dimmer, bytes: [u8]) {
  require slots.run_carries(light, start, end, dimmer, bytes)
  require bytes.size >= 8, bytes.load_le64(0) <= light.size
  claim might_open(light, start, dimmer)

  (width, place, size) = (bits_per_block(dimmer), place_for(dimmer), (end - start) / 8)
  run = slots.run_of(light, start, size)
  slots.run_has_size(light, start, end, dimmer, bytes)
  prove place < size / 8
  slots.run_has_block(light, start, size, 0)
  slots.run_has_block(light, start, size, place)
  recording.block_has_digit(run, dimmer, bytes, 0)
  recording.block_has_digit(run, dimmer, bytes, place)
  digits.digit_of_first_word(bytes, width, place, light.size)
  unfold max_rank_for(dimmer, light.size)
}
