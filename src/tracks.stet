// Decodes light from any slot on, as far as it's needed.
//
// Slots that are whole groups apart can share a track. So however many places in a stretch of light
// look like the start of a telling, it's only decoded a few times.
import ./bear
import ./dimmer { Dimmer, bits_per_block }
import ./packing { group_size, groups_per_step }
import ./recording { group_bytes }
import ./slots { group_slots, run_carries, run_of }
import ./tapes { Tape }

// The bytes that the groups of blocks from slot `start` to slot `end` carry.
pub type Track {
  pub readonly dimmer: Dimmer,
  pub readonly start: Size,
  pub readonly end: Size,
  pub readonly tape: Tape,
  stride: Stride = 1,
}

// How many groups to decode at once. Long strides are quicker, but most tracks soon meet a flaw.
type Stride = Int where 1 <= it <= groups_per_step

// Starting again costs a few short strides, so a track goes at least this far first.
const min_kept_slots = 8 * groups_per_step * group_slots

// Room for one step's work.
pub type Scratch {
  light: [u8; groups_per_step * group_bytes],
  blocks: [u64; groups_per_step * group_size],
  bytes: List<u8> = [],
}

pub fn Scratch.new() -> Scratch {
  Scratch { light: [0; groups_per_step * group_bytes], blocks: [0; groups_per_step * group_size] }
}

pub spec fn Track.is_of(self, light: [u8]) -> Bool {
  run_carries(light, @start, @end, @dimmer, @tape.bytes)
}

// Whether the light ends, or has a flaw, within a group of the track's end.
pub spec fn Track.is_stuck(self, light: [u8]) -> Bool {
  @end + group_slots > 8 * light.size
    or not bear.is_sound(run_of(light, @end, group_bytes), @dimmer)
}

// Whether the group at slot `start` is on the track or just after it, and its bytes begin at `at`.
pub spec fn Track.passes(self, start: Int, dimmer: Dimmer, at: Int) -> Bool {
  @dimmer == dimmer
    and @start <= start <= @end
    and (start - @start) % group_slots == 0
    and at == (start - @start) / group_slots * bits_per_block(dimmer)
}

pub fn Track.new(start: Size, dimmer: Dimmer) -> Track {
  claim result.start == start and result.end == start and result.dimmer == dimmer
  claim result.tape.bytes.is_empty()

  Track { dimmer, start, end: start, tape: Tape.new() }
}

// Makes this a track of the groups from slot `start` on, and returns where their bytes begin. It
// keeps what it has of them, unless it would keep even more that has gone by.
pub fn Track.move_to(edit self, start: Size, dimmer: Dimmer) -> Size {
  claim @passes(start, dimmer, result)
  claim identical(self, old self) or (@start == start and @end == start and @tape.bytes.is_empty())

  gone_by = start - @start
  is_on_track = dimmer == @dimmer and @start <= start <= @end and gone_by % group_slots == 0
  if is_on_track and gone_by <= max(@end - start, min_kept_slots) {
    return gone_by / group_slots * bits_per_block(dimmer)
  }

  self = Track.new(start, dimmer)
  0
}

// Decodes on until it has at least `size` bytes. Returns false if the light ends first, or has a
// flaw before then.
pub fn Track.reach(edit self, light: [u8], size: Size, edit scratch: Scratch) -> Bool {
  proved require @is_of(light)
  claim @is_of(light) and @start == old @start and @dimmer == old @dimmer and @end >= old @end
  claim (old @tape.bytes).is_prefix_of(@tape.bytes)
  claim result == (@tape.bytes.size >= size)
  claim result or @is_stuck(light)

  while @tape.bytes.size < size {
    groups = min(@stride, (slots.count(light) - @end) / group_slots)
    if groups == 0 { return false }
    edit part = scratch.light[..groups * group_bytes]
    slots.copy_from(light, @end, edit part)
    if bear.decode(part, @dimmer, edit scratch.blocks[..groups * group_size], edit scratch.bytes) {
      proof slots.runs_join(
        light,
        @start,
        @end,
        @end + groups * group_slots,
        @dimmer,
        @tape.bytes,
        scratch.bytes,
      )
      @tape.add(scratch.bytes)
      @end += groups * group_slots
      @stride = min(2 * groups, groups_per_step)
    } else {
      // The flaw may lie beyond what's needed.
      @stride = 1
      if groups == 1 { return false }
    }
  }

  true
}
