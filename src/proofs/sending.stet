part of sending

proof fn pieces_start_frame(pieces: Pieces, story: [u8]) {
  require could_be(pieces.story, story)
  claim pieces.given.is_prefix_of(frame_of(story, pieces.width))
}

// When the pieces end, their light has all the blocks that were asked for.
proof fn pieces_are_enough(pieces: Pieces, light: [u8], blocks: Blocks, dimmer: Dimmer) {
  require pieces.are_for(blocks, dimmer), pieces.have_ended()
  require carries(light, dimmer, pieces.given)
  claim tells(light.first_items(blocks * block_bytes), pieces.story, blocks, dimmer)

  recording.carrying_light_is_steady(light, dimmer, pieces.given)
  frame.parts_of_frame(pieces.story.used, pieces.width)
  prove blocks * block_bytes <= light.size
  prove every story: [u8] {
    if could_be(pieces.story, story) {
      starts_recording(light[..blocks * block_bytes], story, dimmer)
    }
  } by {
    pieces_start_frame(pieces, story)
    recording.cut_light_starts_recording(light, pieces.given, blocks, story, dimmer)
  }

  if blocks == blocks_in(pieces.story.size, dimmer) {
    prove pieces.wanted == frame.size_of_frame(pieces.story.size, pieces.width)
    prove pieces.wrapper is none
    prove light.size == blocks * block_bytes
  }
}
