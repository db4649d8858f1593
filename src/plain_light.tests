// Makes and reads light a slot at a time, for the tests.
import ./binomials { block_slots, choose }
import ./dimmer { Dimmer }
import ./whole { record }

pub fn slots_of(light: [u8]) -> List<Bool> {
  List.filled_by(8 * light.size, slot => (light[slot / 8] >> (slot % 8)) & 1 == 1)
}

// The last byte is filled up with dark slots.
pub fn light_of(slots: [Bool]) -> List<u8> {
  var light = List.filled(slots.size.ceil_div(8), u8(0))
  for slot, is_lit in slots {
    if is_lit { light[slot / 8] |= u8(1) << (slot % 8) }
  }

  light
}

pub fn told(story: [u8], dimmer: Dimmer) -> List<Bool> { slots_of(record(story, dimmer)) }

pub fn dark(count: Size) -> List<Bool> { List.filled(count, false) }

pub fn plain_rank(block: u64) -> u64 {
  var rank = u64(0), lit = 0
  for slot in 0..block_slots {
    if (block >> slot) & 1 == 1 {
      lit += 1
      rank += choose(slot, lit)
    }
  }

  rank
}
