// The teddy bear's end of the link.
//
// Stretches of light can be read apart, on any core. The Bear then hears those Readings in order,
// and gives its verdict at the end.
part proofs/bear

import cpu/simd512
import ./digits { digit }
import ./dimmer { Dimmer, Width, bits_per_block }
import ./frame { Unwrapper, frame_of, story_in }
import ./numbering { nth_pattern, pattern_rank }
import ./packing { group_size, groups_per_step }
import ./patterns
import ./recording { block_at, block_bytes, carries, group_bytes, is_recording, is_steady }

// Blocks are counted from 0.
pub type Refusal =
  | partial_block
  | no_light
  | not_dimmed
  | wrongly_lit(block: Int, lit: Int, expected: Dimmer)
  | unused_pattern(block: Int)
  | damaged(frame.Damage)

pub Refusal is Shown {
  fn text(self) -> Text {
    match self {
      :partial_block => "the light stops partway through a block"
      :no_light => "there's no light"
      :not_dimmed => "block 0 is fully on or fully off"
      :wrongly_lit(block, lit, expected) =>
        "block {block} has {lit.with_noun("lit slot", "lit slots")}, but block 0 has {expected}"
      :unused_pattern(block) => "block {block} has a pattern that the lamp never uses"
      :damaged(damage) => damage.message
    }
  }
}

// The bear can't see the dial, so it takes the dimmer's setting from the first block. This is none
// if that block is fully on, fully off or missing.
pub fn setting_of(light: [u8]) -> Dimmer? {
  claim every dimmer: Dimmer {
    (result == dimmer) == (light.size >= block_bytes and block_at(light, 0).count_ones() == dimmer)
  }

  Dimmer.of((try light.le64(0)).count_ones())
}

// What's in the light from byte `start` to byte `end`. If it has a flaw, its bytes mean nothing.
pub type Reading {
  pub readonly dimmer: Dimmer?,
  pub readonly start: Size,
  pub readonly end: Size,
  bytes: List<u8>,
  flaw: Refusal?,
  pub readonly light: ProofOnly<List<u8>> = proof_only([]),
}
  claim @end == @start + @light.size and (@start % group_bytes == 0 or @light.is_empty())
  claim if @dimmer is some(dimmer) { is_read(@light, dimmer, @flaw is none, @bytes) }

// `size` is how much light is expected, which only makes room for its bytes.
pub fn Reading.new(dimmer: Dimmer?, start: Size, size: Size) -> Reading {
  claim result.dimmer == dimmer and result.start == start and result.light.is_empty()

  var bytes = List<u8>()
  if dimmer is some(lit) {
    bytes.reserve_exact(size / group_bytes * bits_per_block(lit))
  }

  Reading { dimmer, start, end: start, bytes, flaw: none }
}

// Reads on. Only the recording's last stretch may stop partway through a group.
pub fn Reading.add(edit self, light: [u8]) {
  require @end % group_bytes == 0
  claim @light == old @light + light and @dimmer == old @dimmer and @start == old @start

  spec before = @light
  first_block = @end / block_bytes
  @end += light.size
  @light = proof_only(before + light)
  dimmer = @dimmer else return
  var scratch = [u64(0); groups_per_step * group_size], done: Size = 0
  while done < light.size {
    part = light[done..].first_items(groups_per_step * group_bytes)
    edit blocks = scratch[..part.size / block_bytes]
    spec (was_sound, earlier) = (@flaw is none, @bytes)
    found = read_step(part, first_block + done / block_bytes, dimmer, edit blocks, edit @bytes)
    if found is some(flaw) { @flaw = graver(@flaw, flaw) }
    proof readings_join(
      before + light[..done],
      was_sound,
      earlier,
      part,
      found is none,
      @bytes[earlier.size..],
      dimmer,
    )
    done += part.size
  }
}

// Adds what the whole groups in `light` carry to `bytes`, or else returns the light's flaw.
// `blocks` is scratch space.
fn read_step(
  light: [u8],
  first_block: Size,
  dimmer: Dimmer,
  edit blocks: [u64],
  edit bytes: List<u8>,
) -> Refusal? {
  require blocks.size == light.size / block_bytes
  claim (old bytes).is_prefix_of(bytes)
    and is_read(light, dimmer, result is none, bytes[old bytes.size..])

  // No light, however damaged, makes it crash or hang.
  claim never panics
  claim terminates

  recording.load_blocks(light, edit blocks)
  if find_wrongly_lit(blocks, dimmer) is some(at) {
    return :wrongly_lit(first_block + at, blocks[at].count_ones(), dimmer)
  }

  prove is_steady(light, dimmer)
  width = bits_per_block(dimmer)
  groups = blocks.size / group_size
  edit ranks = blocks[..groups * group_size]
  patterns.rank_all(edit ranks, dimmer)
  prove every i in 0..ranks.size { ranks[i] == pattern_rank(block_at(light, i)) }
  if find_too_wide(ranks, width) is some(at) {
    prove ranks[at] >= 1 << width
    return :unused_pattern(first_block + at)
  }

  start = bytes.size
  bytes.grow_by(groups * width, 0)
  packing.join(ranks, width, edit bytes[start..])
  proof ranks_are_read(light, dimmer, bytes[start..])
  none
}

// Replaces `bytes` with what some whole groups carry, unless they have a flaw. `blocks` is scratch
// space.
pub fn decode(light: [u8], dimmer: Dimmer, edit blocks: [u64], edit bytes: List<u8>) -> Bool {
  require light.size % group_bytes == 0, blocks.size == light.size / block_bytes
  claim result == is_sound(light, dimmer)
  claim if result { carries(light, dimmer, bytes) }

  bytes.clear()
  read_step(light, 0, dimmer, edit blocks, edit bytes) is none
}

// These loops are kept apart because a large function doesn't get a version for AVX-512.
simd fn find_wrongly_lit(blocks: [u64], dimmer: Dimmer) -> Int? {
  claim if result is none {
    every block in blocks { block.count_ones() == dimmer }
  }

  claim if result is some(at) { 0 <= at < blocks.size and blocks[at].count_ones() != dimmer }

  simd512.enable()
  blocks.find_where(block => u64(block.count_ones()) != u64(dimmer))
}

simd fn find_too_wide(ranks: [u64], width: Width) -> Int? {
  claim if result is none {
    every rank in ranks { rank >> width == 0 }
  }

  claim if result is some(at) { 0 <= at < ranks.size and ranks[at] >> width != 0 }

  simd512.enable()
  ranks.find_where(rank => rank >> width != 0)
}

// The first wrongly lit block is the one to name, or failing that the first unused pattern.
fn graver(earlier: Refusal?, later: Refusal) -> Refusal {
  first = earlier else return later
  if first is :unused_pattern(_) and later is :wrongly_lit(_, _, _) { later } else { first }
}

pub type Bear {
  pub readonly dimmer: Dimmer?,
  pub readonly seen: Size,  // in bytes of light
  flaw: Refusal?,
  unwrapper: Unwrapper,
  pub readonly light: ProofOnly<List<u8>> = proof_only([]),  // all that it has seen
  pub readonly story: ProofOnly<List<u8>> = proof_only([]),  // all that `hear` has returned
}
  claim @seen == @light.size and @story == story_in(@unwrapper.frame)
  claim if @dimmer is some(dimmer) { is_read(@light, dimmer, @flaw is none, @unwrapper.frame) }

pub fn Bear.new(dimmer: Dimmer?) -> Bear {
  claim result.dimmer == dimmer and result.light.is_empty() and result.story.is_empty()

  Bear { dimmer, seen: 0, flaw: none, unwrapper: Unwrapper.new() }
}

// Returns the part of the story that's in the next reading. That mustn't be told unless `finish`
// accepts the story.
pub fn Bear.hear(edit self, take reading: Reading) -> List<u8> {
  require reading.start == @seen, reading.dimmer == @dimmer
  claim @light == old @light + (old reading).light and @dimmer == old @dimmer
  claim @story == old @story + result

  proof if @dimmer is some(lit) {
    readings_join(
      @light,
      @flaw is none,
      @unwrapper.frame,
      reading.light,
      reading.flaw is none,
      reading.bytes,
      lit,
    )
  }

  @seen = reading.end
  @light = proof_only(@light + reading.light)
  if reading.flaw is some(flaw) { @flaw = graver(@flaw, flaw) }
  if @flaw is not none { return [] }
  part = @unwrapper.add(take reading.bytes)
  @story = proof_only(@story + part)
  part
}

// Reads the next stretch of light on this core, and hears it.
pub fn Bear.watch(edit self, light: [u8]) -> List<u8> {
  claim @light == old @light + light and @dimmer == old @dimmer
  claim @story == old @story + result

  var reading = Reading.new(@dimmer, @seen, light.size)
  reading.add(light)
  @hear(reading)
}

// Accepts the story that it has heard, and returns the dimmer's setting, or else refuses it.
pub fn Bear.finish(self) -> Dimmer fails Refusal {
  // What it accepts is exactly the lamp's light for the story that it has returned, with that
  // story's length, padding and checksum.
  claim if succeeds { is_recording(@light, @story, result) and @dimmer == result }

  // It never refuses such light, if it was given the right setting.
  claim if @dimmer is some(dimmer) and is_recording(@light, @story, dimmer) { succeeds }

  // A story with a wrongly lit block is refused, wherever the block is.
  claim if succeeds { is_steady(@light, result) }

  // Light that's missing, fully off or fully on never tells a story.
  claim if @light.size < block_bytes or @light.size % block_bytes != 0 { fails }
  claim every i in 0..@light.size / block_bytes {
    if block_at(@light, i) == 0 or block_at(@light, i) == u64.max_value() { fails }
  }

  proof if @dimmer is some(lit) {
    verdict_is_right(@light, lit, @flaw is none, @unwrapper.frame)
  }

  if @seen % block_bytes != 0 { fail :partial_block }
  if @seen == 0 { fail :no_light }
  dimmer = @dimmer else fail :not_dimmed
  if @flaw is some(flaw) { fail flaw }
  @unwrapper.finish(bits_per_block(dimmer)) catch damage { fail :damaged(damage) }
  if @seen % group_bytes != 0 { fail :damaged(:runs_on) }
  dimmer
}

// A clean link gives every byte back. A bear that has seen a story's light, in any stretches, has
// returned that story and accepts it.
pub proof fn clean_light_is_heard(bear: Bear, story: [u8], dimmer: Dimmer) {
  require story.size <= u64.max_value(),
    is_recording(bear.light, story, dimmer),
    bear.dimmer == dimmer
  claim bear.story == story and is_recording(bear.light, bear.story, dimmer)

  sent = frame_of(story, bits_per_block(dimmer))
  light_is_read_as_sent(bear.light, dimmer, bear.flaw is none, bear.unwrapper.frame, sent)
  frame.frame_has_story(story, bits_per_block(dimmer))
}
