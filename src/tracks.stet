// Decodes light from any slot on, as far as it's needed.
//
// Slots that are whole groups apart can share a track. So however many places in a stretch of light
// look like the start of a telling, it's only decoded a few times.
import ./bear
import ./dimmer { Dimmer, bits_per_block }
import ./packing { group_size, groups_per_step }
import ./recording { group_bytes }
import ./slots { group_slots }
import ./tapes { Tape }

// The bytes that the groups of blocks from slot `start` to slot `end` carry.
pub type Track {
  pub readonly dimmer: Dimmer,
  pub readonly start: Size,
  pub readonly end: Size,
  pub readonly tape: Tape,
  stride: Stride = 1,
}

// How many groups to decode at once. Long strides are quicker, but most tracks soon meet a flaw.
type Stride = Int where 1 <= it <= groups_per_step

// Starting again costs a few short strides, so a track goes at least this far first.
const min_kept_slots = 8 * groups_per_step * group_slots

// Room for one step's work.
pub type Scratch {
  light: [u8; groups_per_step * group_bytes],
  blocks: [u64; groups_per_step * group_size],
  bytes: List<u8> = [],
}

pub fn Scratch.new() -> Scratch {
  Scratch { light: [0; groups_per_step * group_bytes], blocks: [0; groups_per_step * group_size] }
}

pub fn Track.new(start: Size, dimmer: Dimmer) -> Track {
  Track { dimmer, start, end: start, tape: Tape.new() }
}

// Makes this a track of the groups from slot `start` on, and returns where their bytes begin. It
// keeps what it has of them, unless it would keep even more that has gone by.
pub fn Track.move_to(edit self, start: Size, dimmer: Dimmer) -> Size {
  gone_by = start - @start
  is_on_track = dimmer == @dimmer and @start <= start <= @end and gone_by % group_slots == 0
  if is_on_track and gone_by <= max(@end - start, min_kept_slots) {
    return gone_by / group_slots * bits_per_block(dimmer)
  }

  self = Track.new(start, dimmer)
  0
}

// Decodes on until it has at least `size` bytes. Returns false if the light ends first, or has a
// flaw before then.
pub fn Track.reach(edit self, light: [u8], size: Size, edit scratch: Scratch) -> Bool {
  while @tape.bytes.size < size {
    groups = min(@stride, (slots.count(light) - @end) / group_slots)
    if groups == 0 { return false }
    edit part = scratch.light[..groups * group_bytes]
    slots.copy_from(light, @end, edit part)
    if bear.decode(part, @dimmer, edit scratch.blocks[..groups * group_size], edit scratch.bytes) {
      @tape.add(scratch.bytes)
      @end += groups * group_slots
      @stride = min(2 * groups, groups_per_step)
    } else {
      // The flaw may lie beyond what's needed.
      @stride = 1
      if groups == 1 { return false }
    }
  }

  true
}
