import crc
import random
import ./binomials { block_slots }
import ./whole { send }

// This model follows README.md's account of the format, a bit and a slot at a time. It calls none
// of the program's own functions.
fn plain_choose(slots: Int, lit: Int) -> i128 {
  var ways = i128(1)
  for i in 0..lit { ways = ways * (slots - i) / (i + 1) }
  ways
}

fn plain_pattern(rank: i128, dimmer: Int) -> u64 {
  var pattern = u64(0), rest = rank, unplaced = dimmer
  for slot in reverse 0..64 {
    earlier = plain_choose(slot, unplaced)
    if rest >= earlier {
      pattern |= u64(1) << slot
      rest -= earlier
      unplaced -= 1
    }
  }

  pattern
}

fn plain_send(story: [u8], dimmer: Int) -> List<u64> {
  var width = 0
  while i128(1 << (width + 1)) <= plain_choose(64, dimmer) { width += 1 }

  var bytes = concat([u64(story.size).le_bytes(), story])
  while (bytes.size + 8) % width != 0 { bytes.push(0) }
  bytes.put_le64(crc.crc64(0, bytes))

  List.filled_by(bytes.size * 8 / width, block => {
    var rank = i128(0)
    for bit in reverse block * width..(block + 1) * width {
      rank = 2 * rank + i128((bytes[bit / 8] >> (bit % 8)) & 1)
    }

    plain_pattern(rank, dimmer)
  })
}

test "with one lit slot, its position is the next six bits" {
  blocks = send("A", 1)
  expect blocks.size == 24
  expect blocks[0] == 1 << 1                                // The length is 1.
  expect blocks[10..12] == [1 << 0b01_0000, 1 << 0b010000]  // 'A' is 0b010000_01.
}

test "the lamp matches a plain model" (story: List<u8>, dimmer: Dimmer) {
  expect send(story, dimmer) == plain_send(story, dimmer)
}

test "every block has the chosen brightness, even for blank or solid stories" {
  for dimmer in 1..block_slots {
    for story in [List<u8>(), List.filled(100, u8(0)), List.filled(100, u8(255))] {
      blocks = send(story, dimmer)
      expect not blocks.is_empty() and blocks.all(block => block.count_ones() == dimmer)
    }
  }
}

test "the lamp matches the model across the edge of a step" {
  dimmer = each(1, 5, 12, 32, 56, 63)
  story = random.new(1).bytes((groups_per_step + 3) * bits_per_block(dimmer))
  expect send(story, dimmer) == plain_send(story, dimmer)
}
