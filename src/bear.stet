// The teddy bear's end of the link.
//
// Stretches of light can be read apart, on any core. The Bear then hears those Readings in order,
// and gives its verdict at the end.
import cpu/simd512
import ./dimmer { Dimmer, Width, bits_per_block }
import ./frame { Unwrapper }
import ./packing { group_size, groups_per_step }
import ./patterns
import ./recording { block_bytes, group_bytes }

// Blocks are counted from 0.
pub type Refusal =
  | partial_block
  | no_light
  | not_dimmed
  | wrongly_lit(block: Int, lit: Int, expected: Dimmer)
  | unused_pattern(block: Int)
  | damaged(frame.Damage)

pub Refusal is Shown {
  fn text(self) -> Text {
    match self {
      :partial_block => "the light stops partway through a block"
      :no_light => "there's no light"
      :not_dimmed => "block 0 is fully on or fully off"
      :wrongly_lit(block, lit, expected) =>
        "block {block} has {lit.with_noun("lit slot", "lit slots")}, but block 0 has {expected}"
      :unused_pattern(block) => "block {block} has a pattern that the lamp never uses"
      :damaged(damage) => damage.message
    }
  }
}

// The bear can't see the dial, so it takes the dimmer's setting from the first block. This is none
// if that block is fully on, fully off or missing.
pub fn setting_of(light: [u8]) -> Dimmer? { Dimmer.of((try light.le64(0)).count_ones()) }

// What's in the light from byte `start` to byte `end`. If it has a flaw, its bytes mean nothing.
pub type Reading { dimmer: Dimmer?, start: Size, end: Size, bytes: List<u8>, flaw: Refusal? }

// `size` is how much light is expected, which only makes room for its bytes.
pub fn Reading.new(dimmer: Dimmer?, start: Size, size: Size) -> Reading {
  var bytes = List<u8>()
  if dimmer is some(lit) {
    bytes.reserve_exact(size / group_bytes * bits_per_block(lit))
  }

  Reading { dimmer, start, end: start, bytes, flaw: none }
}

// Reads on. Only the recording's last stretch may stop partway through a group.
pub fn Reading.add(edit self, light: [u8]) {
  require @end % group_bytes == 0

  var first_block = @end / block_bytes
  @end += light.size
  dimmer = @dimmer else return
  var scratch = [u64(0); groups_per_step * group_size]
  for part in light.chunks(groups_per_step * group_bytes) {
    edit blocks = scratch[..part.size / block_bytes]
    read_step(part, first_block, dimmer, edit blocks, edit @bytes) catch flaw {
      @flaw = graver(@flaw, flaw)
    }

    first_block += blocks.size
  }
}

// Adds what the whole groups in `light` carry to `bytes`. `blocks` is scratch space.
fn read_step(
  light: [u8],
  first_block: Int,
  dimmer: Dimmer,
  edit blocks: [u64],
  edit bytes: List<u8>,
) fails Refusal {
  require blocks.size == light.size / block_bytes

  recording.load_blocks(light, edit blocks)
  if find_wrongly_lit(blocks, dimmer) is some(at) {
    fail :wrongly_lit(first_block + at, blocks[at].count_ones(), dimmer)
  }

  width = bits_per_block(dimmer)
  groups = blocks.size / group_size
  edit ranks = blocks[..groups * group_size]
  patterns.rank_all(edit ranks, dimmer)
  if find_too_wide(ranks, width) is some(at) { fail :unused_pattern(first_block + at) }

  start = bytes.size
  bytes.grow_by(groups * width, 0)
  packing.join(ranks, width, edit bytes[start..])
}

// These loops are kept apart because a large function doesn't get a version for AVX-512.
simd fn find_wrongly_lit(blocks: [u64], dimmer: Dimmer) -> Int? {
  claim if result is none {
    every block in blocks { block.count_ones() == dimmer }
  }

  claim if result is some(at) { 0 <= at < blocks.size }

  simd512.enable()
  blocks.find_where(block => u64(block.count_ones()) != u64(dimmer))
}

simd fn find_too_wide(ranks: [u64], width: Width) -> Int? {
  claim if result is none {
    every rank in ranks { rank >> width == 0 }
  }

  simd512.enable()
  ranks.find_where(rank => rank >> width != 0)
}

// The first wrongly lit block is the one to name, or failing that the first unused pattern.
fn graver(earlier: Refusal?, later: Refusal) -> Refusal {
  first = earlier else return later
  if first is :unused_pattern(_) and later is :wrongly_lit(_, _, _) { later } else { first }
}

pub type Bear {
  pub readonly dimmer: Dimmer?,
  pub readonly seen: Size,  // in bytes of light
  flaw: Refusal?,
  unwrapper: Unwrapper,
}

pub fn Bear.new(dimmer: Dimmer?) -> Bear {
  Bear { dimmer, seen: 0, flaw: none, unwrapper: Unwrapper.new() }
}

// Returns the part of the story that's in the next reading. That mustn't be told unless `finish`
// accepts the story.
pub fn Bear.hear(edit self, take reading: Reading) -> List<u8> {
  require reading.start == @seen, reading.dimmer == @dimmer

  @seen = reading.end
  if reading.flaw is some(flaw) { @flaw = graver(@flaw, flaw) }
  if @flaw is not none { return [] }
  @unwrapper.add(take reading.bytes)
}

// Reads the next stretch of light on this core, and hears it.
pub fn Bear.watch(edit self, light: [u8]) -> List<u8> {
  var reading = Reading.new(@dimmer, @seen, light.size)
  reading.add(light)
  @hear(reading)
}

// Accepts the story that it has heard, and returns the dimmer's setting, or else refuses it.
pub fn Bear.finish(self) -> Dimmer fails Refusal {
  if @seen % block_bytes != 0 { fail :partial_block }
  if @seen == 0 { fail :no_light }
  dimmer = @dimmer else fail :not_dimmed
  if @flaw is some(flaw) { fail flaw }
  @unwrapper.finish(bits_per_block(dimmer)) catch damage { fail :damaged(damage) }
  if @seen % group_bytes != 0 { fail :damaged(:runs_on) }
  dimmer
}
