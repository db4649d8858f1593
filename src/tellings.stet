// Finds tellings. A telling is a run of slots that's exactly some story's recording.
part proofs/tellings

import ./bear
import ./dimmer { Dimmer, bits_per_block }
import ./frame { checksum_bytes, frame_of, length_bytes }
import ./openings { Sieve }
import ./recording { is_recording }
import ./slots { group_slots, run_carries, run_of }
import ./tracks { Scratch, Track }

// `end` is the slot after its last.
pub data Telling { start: Size, end: Size, dimmer: Dimmer, story: List<u8> }

// Whether the light's slots from `start` to `end` are exactly the story's recording.
pub spec fn Telling.is_in(self, light: [u8]) -> Bool {
  opaque
  @start <= @end <= 8 * light.size
    and (@end - @start) % 8 == 0
    and is_recording(run_of(light, @start, (@end - @start) / 8), @story, @dimmer)
}

// It has a track for each slot of a group.
pub type Seeker { pub readonly light: [u8], sieve: Sieve, tracks: List<Track>, scratch: Scratch }
  claim @sieve.light == @light and every track in @tracks { track.is_of(@light) }

pub fn Seeker.new(light: [u8]) -> Seeker {
  claim result.light == light

  tracks = List.filled(group_slots, Track.new(0, 1))
  Seeker { light, sieve: Sieve.new(light), tracks, scratch: Scratch.new() }
}

// Returns the earliest telling that starts at slot `from` or later.
pub fn Seeker.next(edit self, from: Size) -> Telling? {
  claim @light == old @light
  claim if result is some(found) { found.is_in(@light) and from <= found.start < found.end }
  claim every other: Telling {
    if other.is_in(@light) and other.start >= from {
      result is some(found) and (found.start < other.start or found == other)
    }
  }

  prove every other: Telling {
    if other.is_in(@light) {
      openings.might_open(@light, other.start, other.dimmer) and other.start < 8 * @light.size
    }
  } by {
    telling_might_open(@light, other)
  }

  var unseen = from
  while @sieve.next(unseen) is some((start, dimmer)) {
    invariant unseen >= from and @light == old @light and @sieve.light == @light
    invariant every other: Telling { not (other.is_in(@light) and from <= other.start < unseen) }

    edit track = @tracks[start % group_slots]
    if telling_at(@light, start, dimmer, edit track, edit @scratch) is some(telling) {
      return telling
    }

    unseen = start + 1
  }

  none
}

// Returns the telling that starts at this slot, if there's one. The `prove` steps show that such a
// telling passes each check in turn.
fn telling_at(
  light: [u8],
  start: Size,
  dimmer: Dimmer,
  edit track: Track,
  edit scratch: Scratch,
) -> Telling? {
  proved require track.is_of(light), start <= 8 * light.size
  claim track.is_of(light)
  claim if result is some(found) { found.is_in(light) and start == found.start < found.end }
  claim every other: Telling {
    if other.opens(light, start, dimmer) { result == other }
  }

  at = track.move_to(start, dimmer)
  has_length = track.reach(light, at + length_bytes, edit scratch)
  prove every other: Telling {
    if other.opens(light, start, dimmer) {
      has_length and track.tape.bytes.load_le64(at) == other.story.size <= light.size
    }
  } by {
    track_has_length(light, track, at, other)
  }

  if not has_length { return none }
  length = track.tape.bytes.load_le64(at)
  if length > u64(light.size) { return none }

  width = bits_per_block(dimmer)
  size = frame.size_for(Int(length), width)
  end = start + size / width * group_slots
  prove every other: Telling {
    if other.opens(light, start, dimmer) {
      other.frame().size == size
        and other.end == end <= 8 * light.size
        and frame.story_in(other.frame()) == other.story
    }
  } by {
    telling_has_size(light, other)
  }

  if end > slots.count(light) { return none }
  has_frame = track.reach(light, at + size, edit scratch)
  prove every other: Telling {
    if other.opens(light, start, dimmer) {
      has_frame and track.tape.bytes[at..at + size] == other.frame()
    }
  } by {
    track_follows_telling(light, track, at, other)
  }

  if not has_frame { return none }
  framed = track.tape.bytes[at..at + size]
  proof track_carries(light, track, start, at, size / width)
  checksum = track.tape.checksum(at, at + size - checksum_bytes)
  story = try frame.checked_story(framed, checksum, proof_only(width))
  Telling { start, end, dimmer, story }
}
