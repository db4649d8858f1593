// Finds tellings. A telling is a run of slots that's exactly some story's recording.
import ./dimmer { Dimmer, bits_per_block }
import ./frame { checksum_bytes, length_bytes }
import ./openings { Sieve }
import ./slots { group_slots }
import ./tracks { Scratch, Track }

// `end` is the slot after its last.
pub data Telling { start: Size, end: Size, dimmer: Dimmer, story: List<u8> }

// It has a track for each slot of a group.
pub type Seeker { light: [u8], sieve: Sieve, tracks: List<Track>, scratch: Scratch }

pub fn Seeker.new(light: [u8]) -> Seeker {
  tracks = List.filled(group_slots, Track.new(0, 1))
  Seeker { light, sieve: Sieve.new(light), tracks, scratch: Scratch.new() }
}

// Returns the earliest telling that starts at slot `from` or later.
pub fn Seeker.next(edit self, from: Size) -> Telling? {
  var unseen = from
  while @sieve.next(unseen) is some((start, dimmer)) {
    edit track = @tracks[start % group_slots]
    if telling_at(@light, start, dimmer, edit track, edit @scratch) is some(telling) {
      return telling
    }

    unseen = start + 1
  }

  none
}

fn telling_at(
  light: [u8],
  start: Size,
  dimmer: Dimmer,
  edit track: Track,
  edit scratch: Scratch,
) -> Telling? {
  at = track.move_to(start, dimmer)
  if not track.reach(light, at + length_bytes, edit scratch) { return none }
  length = track.tape.bytes.load_le64(at)
  if length > u64(light.size) { return none }

  width = bits_per_block(dimmer)
  size = frame.size_for(Int(length), width)
  end = start + size / width * group_slots
  if end > slots.count(light) or not track.reach(light, at + size, edit scratch) { return none }
  checksum = track.tape.checksum(at, at + size - checksum_bytes)
  story = try frame.checked_story(track.tape.bytes[at..at + size], checksum)
  Telling { start, end, dimmer, story }
}
