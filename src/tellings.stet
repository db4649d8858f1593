// Finds tellings. A telling is a run of slots that's exactly some story's recording.
import crc
import ./binomials { block_slots }
import ./dimmer { Dimmer, bits_per_block }
import ./frame { checksum_bytes, length_bytes }
import ./slots
import ./tracks { Scratch, Track, group_slots }

// `end` is the slot after its last.
pub data Telling { start: Size, end: Size, dimmer: Dimmer, story: List<u8> }

// Returns the earliest telling that starts at slot `from` or later.
pub fn next(light: [u8], from: Size) -> Telling? {
  var scratch = Scratch.new()
  for start in from..slots.count(light) - block_slots + 1 {
    dimmer = Dimmer.of(slots.block_from(light, start).count_ones()) else continue
    if telling_at(light, start, dimmer, edit scratch) is some(telling) { return telling }
  }

  none
}

fn telling_at(light: [u8], start: Size, dimmer: Dimmer, edit scratch: Scratch) -> Telling? {
  var track = Track.new(start, dimmer)
  if not track.reach(light, length_bytes + checksum_bytes, edit scratch) { return none }
  length = track.bytes.load_le64(0)
  if length > u64(light.size) { return none }

  width = bits_per_block(dimmer)
  size = frame.size_for(Int(length), width)
  if not track.reach(light, size, edit scratch) { return none }
  framed = track.bytes[..size]
  story = try frame.checked_story(framed, crc.crc64(0, framed[..size - checksum_bytes]))
  Telling { start, end: start + size / width * group_slots, dimmer, story }
}
