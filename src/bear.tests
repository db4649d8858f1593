import random
import ./binomials { block_slots }
import ./plain_frame
import ./plain_light { plain_rank }
import ./whole { Heard, receive, send }

const bedtime: [u8] = "Good night, moon."

test "the bear gets every byte back" (story: List<u8>, dimmer: Dimmer) {
  expect receive(send(story, dimmer)) == Heard { story, dimmer }
}

// Generated stories seldom fill their last group exactly.
test "at every setting, with the least and the most padding" {
  var rng = random.new(1)
  for dimmer in 1..block_slots {
    no_padding = 3 * bits_per_block(dimmer) - 16
    for size in [0, 1, no_padding - 1, no_padding, no_padding + 1] {
      story = rng.bytes(size)
      expect receive(send(story, dimmer)) == Heard { story, dimmer }
    }
  }
}

test "stories that end near the edge of a step" {
  dimmer = each(1, 26, 62)
  story = random.new(1).bytes(2 * groups_per_step * bits_per_block(dimmer) - 16 + each(0, 1))
  expect receive(send(story, dimmer)) == Heard { story, dimmer }
}

test "the first unused pattern is the one named, whichever step finds it" {
  var blocks = send(List.filled(8000, u8(1)), 2)
  for at in [3000, 5000] { blocks[at] = u64(0b11) << 62 }
  expect receive(blocks) fails :unused_pattern(3000)
}

test "a flipped slot is refused as wrong lighting, in any block" {
  dimmer = each(1, 20, 63)
  clean = send(bedtime, dimmer)
  for at in 1..clean.size {
    for slot in 0..block_slots {
      var blocks = copy clean
      blocks[at] ^= u64(1) << slot
      lit = if blocks[at] > clean[at] { dimmer + 1 } else { dimmer - 1 }
      expect receive(blocks) fails Refusal.wrongly_lit(block, seen, expected)
        and (block, seen, expected) == (at, lit, dimmer)
    }
  }
}

test "a wrongly lit first block disagrees with the next" {
  var blocks = send(bedtime, 20)
  blocks[0] &= blocks[0] - 1
  expect receive(blocks) fails :wrongly_lit(1, 20, 19)
}

test "a lamp that's dark, off or fully on tells no story" {
  expect receive([]) fails :no_light
  expect receive([each(u64(0), u64.max_value()); 8]) fails :not_dimmed
}

test "a lit slot that moves fails the checksum" {
  var blocks = send(bedtime, 1)
  blocks[12] = blocks[12].rotate_left(1)
  expect receive(blocks) fails :damaged(:bad_checksum)
}

test "a pattern whose rank is too large is refused" {
  var blocks = send(bedtime, 2)
  blocks[9] = u64(0b11) << 62
  expect receive(blocks) fails :unused_pattern(9)
}

test "one block is never mistaken for another that's just as bright" (
  story: List<u8>,
  dimmer: Dimmer,
  position: u16,
  seed: u32,
) {
  var blocks = send(story, dimmer), rng = random.new(seed)
  var other = u64(0)
  for slot in rng.sample(List.filled_by(block_slots, i => i), dimmer) { other |= u64(1) << slot }

  at = Int(position) % blocks.size
  if blocks[at] != other {
    blocks[at] = other
    expect receive(blocks) fails _
  }
}

test "lost, repeated and swapped blocks are refused" {
  clean = send(bedtime, 12)
  for size in 1..clean.size { expect receive(clean[..size]) fails :damaged(:cut_short) }
  for size in 1..=clean.size {
    expect receive(clean + clean[..size]) fails :damaged(:runs_on)
  }

  var swapped = copy clean
  swapped.swap(2, 3)
  expect receive(swapped) fails :damaged(:bad_checksum)
}

// The plain version has the whole recording, and makes each check on all of it in turn.
fn plain_receive(light: [u8]) -> Heard fails Refusal {
  if light.size % 8 != 0 { fail :partial_block }
  blocks = light.load_le64s(block => block)
  first = blocks.first() else fail :no_light
  dimmer = Dimmer.of(first.count_ones()) else fail :not_dimmed
  for at, block in blocks {
    if block.count_ones() != dimmer { fail :wrongly_lit(at, block.count_ones(), dimmer) }
  }

  width = bits_per_block(dimmer)
  var bytes = List.filled(blocks.size / 8 * width, u8(0))
  for at, block in blocks[..blocks.size.round_down(8)] {
    rank = plain_rank(block)
    if rank >> width != 0 { fail :unused_pattern(at) }
    for bit in 0..width {
      bytes[(at * width + bit) / 8] |= u8((rank >> bit) & 1) << ((at * width + bit) % 8)
    }
  }

  story = plain_frame.unwrap(bytes, width) catch damage { fail :damaged(damage) }
  if blocks.size % 8 != 0 { fail :damaged(:runs_on) }
  Heard { story, dimmer }
}

// Each reading has two stretches of `groups` groups.
fn receive_in_stretches(light: [u8], groups: Int) -> Heard fails Refusal {
  var bear = Bear.new(setting_of(light)), story = List<u8>()
  for part in light.chunks(2 * groups * group_bytes) {
    var reading = Reading.new(bear.dimmer, bear.seen, 0)
    for stretch in part.chunks(groups * group_bytes) { reading.add(stretch) }
    story.append(bear.hear(reading))
  }

  Heard { story, dimmer: bear.finish() }
}

type Mishap = flip(u16) | rotate(u16) | last_pattern(u16) | cut(u16) | cut_blocks(u8) | repeat(u8)

fn damage(edit light: List<u8>, mishap: Mishap) {
  blocks = light.size / 8
  if blocks == 0 { return }
  match mishap {
    :flip(bit) => light[Int(bit) / 8 % light.size] ^= u8(1) << (bit % 8)
    :rotate(block) => {
      at = Int(block) % blocks * 8
      light.store_le64(at, light.load_le64(at).rotate_left(1))
    }
    :last_pattern(block) => {
      at = Int(block) % blocks * 8
      light.store_le64(
        at,
        ~((u64.max_value() >> 1) >> max(light.load_le64(at).count_ones() - 1, 0)),
      )
    }
    :cut(size) => light.truncate(size)
    :cut_blocks(count) => light.truncate(8 * (blocks - Int(count) % blocks))
    :repeat(count) => light.append(copy light.first_items(8 * Int(count)))
  }
}

fn verdict(hear: fn() -> Heard fails Refusal) -> (Heard?, Refusal?) {
  (hear() catch refusal { return (none, refusal) }, none)
}

test "however the light is cut up or damaged, the verdict is the plain version's" (
  story: List<u8>,
  dimmer: Dimmer,
  mishaps: [Mishap?; 3],
  groups: u8,
) {
  var light = whole.record(story, dimmer)
  for mishap in mishaps {
    if mishap is some(happened) { damage(edit light, happened) }
    expect verdict(() => receive_in_stretches(light, 1 + Int(groups) % 9))
      == verdict(() => plain_receive(light))
  }
}

test "a wrongly lit block is named before an earlier unused pattern, in any stretch" {
  var blocks = send(List.filled(1500, u8(1)), 2), light = List<u8>()
  (blocks[9], blocks[1100], blocks[1200]) = (u64(0b11) << 62, 0b111, 0b1)
  light.put_le64s(blocks, block => block)
  expect receive_in_stretches(light, each(1, 100, 200)) fails :wrongly_lit(1100, 3, 2)
}
