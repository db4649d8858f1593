// The teddy bear's end of the link.
import ./dimmer { Dimmer, bits_per_block }
import ./frame
import ./packing { group_size, groups_per_piece }
import ./patterns

pub data Heard { story: List<u8>, dimmer: Dimmer }

// Blocks are counted from 0.
pub type Refusal =
  | no_light
  | not_dimmed
  | wrongly_lit(block: Int, lit: Int, expected: Dimmer)
  | unused_pattern(block: Int)
  | damaged(frame.Damage)

pub Refusal is Shown {
  fn text(self) -> Text {
    match self {
      :no_light => "there's no light"
      :not_dimmed => "block 0 is fully on or fully off"
      :wrongly_lit(block, lit, expected) =>
        "block {block} has {lit.with_noun("lit slot", "lit slots")}, but block 0 has {expected}"
      :unused_pattern(block) => "block {block} has a pattern that the lamp never uses"
      :damaged(damage) => damage.message
    }
  }
}

// The bear can't see the dial, so it takes the dimmer's setting from the first block.
pub fn receive(blocks: [u64]) -> Heard fails Refusal {
  // A story with a wrongly lit block is refused, wherever the block is.
  claim if succeeds {
    every block in blocks { block.count_ones() == result.dimmer }
  }

  // Light that's dark, fully on or flickering never tells a story.
  claim if blocks.is_empty() or blocks.has(0) or blocks.has(u64.max_value()) { fails }
  claim if (any a in blocks {
    any b in blocks { a.count_ones() != b.count_ones() }
  }) {
    fails
  }

  // The story that's told is the one in the frame that the blocks carry, so its checksum is right.
  claim if succeeds {
    frame.holds_story(
      read_groups(blocks, result.dimmer),
      result.story,
      bits_per_block(result.dimmer),
    )
  }

  first = blocks.first() else fail :no_light
  dimmer = Dimmer.of(first.count_ones()) else fail :not_dimmed
  if blocks.find_where(block => block.count_ones() != dimmer) is some(at) {
    fail :wrongly_lit(at, blocks[at].count_ones(), dimmer)
  }

  spare_blocks = blocks.size % group_size
  framed = read_groups(blocks[..blocks.size - spare_blocks], dimmer)
  story = frame.unwrap(framed, bits_per_block(dimmer)) catch damage { fail :damaged(damage) }
  if spare_blocks > 0 { fail :damaged(:runs_on) }
  Heard { story, dimmer }
}

// Returns the bytes that whole groups of rightly lit blocks carry.
fn read_groups(blocks: [u64], dimmer: Dimmer) -> List<u8> fails Refusal {
  proved require every block in blocks { block.count_ones() == dimmer }

  width = bits_per_block(dimmer)
  var bytes = List.filled(blocks.size / group_size * width, u8(0))
  bytes.parallel_chunks(groups_per_piece * width, (start, edit piece) => {
    first_block = start / width * group_size
    var ranks = copy blocks[first_block..][..piece.size / width * group_size]
    patterns.rank_all(edit ranks, dimmer)
    if ranks.find_where(rank => rank >> width != 0) is some(at) {
      fail Refusal.unused_pattern(first_block + at)
    }

    packing.join(ranks, width, edit piece)
  })

  bytes
}
