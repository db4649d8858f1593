// Decodes light from any slot on, as far as it's needed.
import ./bear
import ./dimmer { Dimmer, bits_per_block }
import ./packing { group_size, groups_per_step }
import ./recording { group_bytes }
import ./slots { group_slots }

// The bytes that the groups of blocks from slot `start` to slot `end` carry.
pub type Track {
  pub readonly dimmer: Dimmer,
  pub readonly start: Size,
  pub readonly end: Size,
  pub readonly bytes: List<u8> = [],
}

// Room for one step's work.
pub type Scratch {
  light: [u8; groups_per_step * group_bytes],
  blocks: [u64; groups_per_step * group_size],
}

pub fn Scratch.new() -> Scratch {
  Scratch { light: [0; groups_per_step * group_bytes], blocks: [0; groups_per_step * group_size] }
}

pub fn Track.new(start: Size, dimmer: Dimmer) -> Track { Track { dimmer, start, end: start } }

// Decodes on until it has `size` bytes. Returns false if the light ends first, or has a flaw.
pub fn Track.reach(edit self, light: [u8], size: Size, edit scratch: Scratch) -> Bool {
  goal = @start + size.ceil_div(bits_per_block(@dimmer)) * group_slots
  if goal > slots.count(light) { return false }
  while @end < goal {
    groups = min((goal - @end) / group_slots, groups_per_step)
    edit part = scratch.light[..groups * group_bytes]
    slots.copy_from(light, @end, edit part)
    if not bear.decode(part, @dimmer, edit scratch.blocks[..groups * group_size], edit @bytes) {
      return false
    }

    @end += groups * group_slots
  }

  true
}
