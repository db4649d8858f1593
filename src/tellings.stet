// Finds tellings. A telling is a run of slots that's exactly some story's recording.
import crc
import ./dimmer { Dimmer, bits_per_block }
import ./frame { checksum_bytes, length_bytes }
import ./openings { Sieve }
import ./slots { group_slots }
import ./tracks { Scratch, Track }

// `end` is the slot after its last.
pub data Telling { start: Size, end: Size, dimmer: Dimmer, story: List<u8> }

pub type Seeker { light: [u8], sieve: Sieve, scratch: Scratch }

pub fn Seeker.new(light: [u8]) -> Seeker {
  Seeker { light, sieve: Sieve.new(light), scratch: Scratch.new() }
}

// Returns the earliest telling that starts at slot `from` or later.
pub fn Seeker.next(edit self, from: Size) -> Telling? {
  var unseen = from
  while @sieve.next(unseen) is some((start, dimmer)) {
    if telling_at(@light, start, dimmer, edit @scratch) is some(telling) { return telling }
    unseen = start + 1
  }

  none
}

fn telling_at(light: [u8], start: Size, dimmer: Dimmer, edit scratch: Scratch) -> Telling? {
  var track = Track.new(start, dimmer)
  if not track.reach(light, length_bytes + checksum_bytes, edit scratch) { return none }
  length = track.bytes.load_le64(0)
  if length > u64(light.size) { return none }

  width = bits_per_block(dimmer)
  size = frame.size_for(Int(length), width)
  if not track.reach(light, size, edit scratch) { return none }
  framed = track.bytes[..size]
  story = try frame.checked_story(framed, crc.crc64(0, framed[..size - checksum_bytes]))
  Telling { start, end: start + size / width * group_slots, dimmer, story }
}
