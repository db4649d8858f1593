// Runs the real lamp and bear on a whole story at once, for the tests.
import ./bear { Bear, Refusal, setting_of }
import ./dimmer { Dimmer, bits_per_block }
import ./frame { Wrapper }
import ./lamp

pub data Heard { story: List<u8>, dimmer: Dimmer }

pub fn record(story: [u8], dimmer: Dimmer) -> List<u8> {
  width = bits_per_block(dimmer)
  var wrapper = Wrapper.new(story.size, width)
  groups = wrapper.add(story)
  framed = groups + wrapper.finish()
  var light = List<u8>()
  lamp.blink(framed, dimmer, edit light)
  light
}

pub fn send(story: [u8], dimmer: Dimmer) -> List<u64> {
  // The glow holds steady, whatever a block carries.
  tested claim every block in result { block.count_ones() == dimmer }

  record(story, dimmer).load_le64s(block => block)
}

pub fn receive(blocks: [u64]) -> Heard fails Refusal {
  // A story with a wrongly lit block is refused, wherever the block is.
  tested claim if succeeds {
    every block in blocks { block.count_ones() == result.dimmer }
  }

  // Light that's dark, fully on or flickering never tells a story.
  tested claim if blocks.is_empty() or blocks.has(0) or blocks.has(u64.max_value()) { fails }
  tested claim if (any a in blocks {
    any b in blocks { a.count_ones() != b.count_ones() }
  }) {
    fails
  }

  var light = List<u8>()
  light.put_le64s(blocks, block => block)
  var bear = Bear.new(setting_of(light))
  story = bear.watch(light)
  Heard { story, dimmer: bear.finish() }
}

test "the claims above are tried on a story that's told, and on light that isn't" {
  blocks = send("moon", 9)
  expect receive(blocks) == Heard { story: "moon", dimmer: 9 }
  for refused in [List<u64>(), [0], [u64.max_value()], [blocks[0], 1]] {
    expect receive(refused) fails _
  }
}
