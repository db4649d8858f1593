import random
import ./binomials { block_slots }
import ./lamp

const bedtime: [u8] = "Good night, moon."

test "the bear gets every byte back" (story: List<u8>, dimmer: Dimmer) {
  expect receive(lamp.send(story, dimmer)) == Heard { story, dimmer }
}

// Generated stories seldom fill their last group exactly.
test "at every setting, with the least and the most padding" {
  var rng = random.new(1)
  for dimmer in 1..block_slots {
    no_padding = 3 * bits_per_block(dimmer) - 16
    for size in [0, 1, no_padding - 1, no_padding, no_padding + 1] {
      story = rng.bytes(size)
      expect receive(lamp.send(story, dimmer)) == Heard { story, dimmer }
    }
  }
}

test "stories that end near the edge of a core's piece" {
  dimmer = each(1, 26, 62)
  story = random.new(1).bytes(2 * groups_per_piece * bits_per_block(dimmer) - 16 + each(0, 1))
  expect receive(lamp.send(story, dimmer)) == Heard { story, dimmer }
}

test "the first unused pattern is the one named, whichever core finds it" {
  var blocks = lamp.send(List.filled(8000, u8(1)), 2)
  for at in [3000, 5000] { blocks[at] = u64(0b11) << 62 }
  expect receive(blocks) fails :unused_pattern(3000)
}

test "a flipped slot is refused as wrong lighting, in any block" {
  dimmer = each(1, 20, 63)
  clean = lamp.send(bedtime, dimmer)
  for at in 1..clean.size {
    for slot in 0..block_slots {
      var blocks = copy clean
      blocks[at] ^= u64(1) << slot
      lit = if blocks[at] > clean[at] { dimmer + 1 } else { dimmer - 1 }
      expect receive(blocks) fails Refusal.wrongly_lit(block, seen, expected)
        and (block, seen, expected) == (at, lit, dimmer)
    }
  }
}

test "a wrongly lit first block disagrees with the next" {
  var blocks = lamp.send(bedtime, 20)
  blocks[0] &= blocks[0] - 1
  expect receive(blocks) fails :wrongly_lit(1, 20, 19)
}

test "a lamp that's dark, off or fully on tells no story" {
  expect receive([]) fails :no_light
  expect receive([each(u64(0), u64.max_value()); 8]) fails :not_dimmed
}

test "a lit slot that moves fails the checksum" {
  var blocks = lamp.send(bedtime, 1)
  blocks[12] = blocks[12].rotate_left(1)
  expect receive(blocks) fails :damaged(:bad_checksum)
}

test "a pattern whose rank is too large is refused" {
  var blocks = lamp.send(bedtime, 2)
  blocks[9] = u64(0b11) << 62
  expect receive(blocks) fails :unused_pattern(9)
}

test "one block is never mistaken for another that's just as bright" (
  story: List<u8>,
  dimmer: Dimmer,
  position: u16,
  seed: u32,
) {
  var blocks = lamp.send(story, dimmer), rng = random.new(seed)
  var other = u64(0)
  for slot in rng.sample(List.filled_by(block_slots, i => i), dimmer) { other |= u64(1) << slot }

  at = Int(position) % blocks.size
  if blocks[at] != other {
    blocks[at] = other
    expect receive(blocks) fails _
  }
}

test "lost, repeated and swapped blocks are refused" {
  clean = lamp.send(bedtime, 12)
  for size in 1..clean.size { expect receive(clean[..size]) fails :damaged(:cut_short) }
  for size in 1..=clean.size {
    expect receive(clean + clean[..size]) fails :damaged(:runs_on)
  }

  var swapped = copy clean
  swapped.swap(2, 3)
  expect receive(swapped) fails :damaged(:bad_checksum)
}
