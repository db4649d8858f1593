// Sends short stories quickly. Their light is worked out once, and written many tellings at a time.
import io
import ./dimmer { Dimmer, bits_per_block }
import ./frame { Wrapper, frame_of }
import ./lamp
import ./output { print }
import ./recording { block_bytes, blocks_in, carries, is_recording, is_steady }

// The light of one whole telling.
pub type RecordedTelling {
  pub readonly story_size: Size,
  pub readonly dimmer: Dimmer,
  light: List<u8>,
  story: ProofOnly<List<u8>>,
}
  claim is_recording(@light, @story, @dimmer) and @story_size == @story.size
  claim @light.size == blocks_in(@story_size, @dimmer) * block_bytes

pub fn RecordedTelling.of(story: [u8], dimmer: Dimmer) -> RecordedTelling {
  claim result.story == story and result.dimmer == dimmer

  var wrapper = Wrapper.new(story.size, bits_per_block(dimmer)), light = List<u8>()
  groups = wrapper.add(story)
  lamp.blink(groups + wrapper.finish(), dimmer, edit light)
  RecordedTelling { story_size: story.size, dimmer, light, story: proof_only(story) }
}

// This is enough that the cost of each write hardly counts, and it stays in a core's cache.
const batch_bytes = 256 * 1024

// The tellings that have yet to be written.
pub unique type Batch {
  pub readonly dimmer: Dimmer,
  light: List<u8> = [],
  stories: ProofOnly<List<List<u8>>> = proof_only([]),
}
  claim are_recordings(@light, @stories, @dimmer)

// Whether the light is these stories' recordings, end to end.
spec fn are_recordings(light: [u8], stories: [List<u8>], dimmer: Dimmer) -> Bool {
  carries(light, dimmer, stories.flat_map(story => frame_of(story, bits_per_block(dimmer))))
}

pub fn Batch.new(dimmer: Dimmer) -> Batch {
  claim result.dimmer == dimmer and result.light.is_empty()

  Batch { dimmer }
}

pub fn Batch.add(edit self, telling: RecordedTelling) {
  require telling.dimmer == @dimmer
  claim @dimmer == old @dimmer
  claim before print(light) {
    light.size % block_bytes == 0 and is_steady(light, old @dimmer)
  }

  // The telling comes after those that were waiting, and none is lost or printed twice.
  claim if succeeds {
    io.printed() is some(light) and light + @light == old @light + telling.light
  }

  if @light.size >= batch_bytes { @flush() }
  spec width = bits_per_block(@dimmer)
  proof recording.light_joins(
    @light,
    @stories.flat_map(story => frame_of(story, width)),
    telling.light,
    frame_of(telling.story, width),
    @dimmer,
  )

  @light.extend(telling.light)
  @stories = proof_only(@stories + [telling.story])
}

pub fn Batch.flush(edit self) {
  claim @dimmer == old @dimmer
  claim before print(light) {
    light.size % block_bytes == 0 and is_steady(light, old @dimmer)
  }

  claim before print(light) { are_recordings(light, old @stories, old @dimmer) }
  claim if succeeds { io.printed() == old @light and @light.is_empty() }

  if @light.is_empty() { return }
  spec width = bits_per_block(@dimmer)
  proof recording.carrying_light_is_steady(
    @light,
    @dimmer,
    @stories.flat_map(story => frame_of(story, width)),
  )

  print(@light)
  @light.clear()
  @stories = proof_only([])
}
