// The plain versions of Wrapper and Unwrapper, which have the whole frame at once. Only the tests
// call them, to compare with those. They are here so that their claims are proved.
import crc
import ./dimmer { Width }
import ./frame { Damage, frame_of }

const length_bytes = 8
const checksum_bytes = 8

// Whether these bytes are the story's frame, as frame.stet describes it.
pub spec fn holds_story(frame: [u8], story: [u8], width: Width) -> Bool {
  0 <= frame.size - story.size - 16 < width
    and frame.size % width == 0
    and frame.load_le64(0) == story.size
    and frame[8..8 + story.size] == story
    and (every i in 8 + story.size..frame.size - 8 { frame[i] == 0 })
    and frame.load_le64(frame.size - 8) == crc.crc64_of(0, frame[..frame.size - 8])
}

// This account of a frame and the program's were written apart, and they agree.
pub proof fn frames_agree(story: List<u8>, width: Width) {
  require story.size <= 1 << 48
  claim holds_story(frame_of(story, width), story, width)

  frame.parts_of_frame(story, width)
}

fn frame_size(story_size: Size, width: Width) -> Int {
  (length_bytes + story_size + checksum_bytes).round_up(width)
}

pub fn wrap(story: [u8], width: Width) -> List<u8> {
  claim result.size % width == 0
  claim holds_story(result, story, width)

  size = frame_size(story.size, width)
  var frame = List<u8>()
  frame.reserve(size)
  frame.put_le64(u64(story.size))
  frame.extend(story)
  frame.grow_to(size - checksum_bytes, 0)
  frame.put_le64(crc.crc64(0, frame))
  frame
}

// Returns the story, if this is exactly the frame that `wrap` makes for it.
pub fn unwrap(frame: [u8], width: Width) -> [u8] fails Damage {
  // It accepts only the frame of the story that it returns, and never refuses a story's frame.
  claim if succeeds { holds_story(frame, result, width) }
  claim every story: List<u8> {
    if holds_story(frame, story, width) { succeeds and result == story }
  }

  if frame.size < length_bytes + checksum_bytes { fail :cut_short }
  checksum_at = frame.size - checksum_bytes
  length = frame.load_le64(0)
  if length > u64(checksum_at - length_bytes) { fail :cut_short }

  expected_size = frame_size(Int(length), width)
  if frame.size < expected_size { fail :cut_short }
  if frame.size > expected_size { fail :runs_on }
  if crc.crc64(0, frame[..checksum_at]) != frame.load_le64(checksum_at) { fail :bad_checksum }

  story_end = length_bytes + Int(length)
  if frame[story_end..checksum_at].any(byte => byte != 0) { fail :bad_padding }
  frame[length_bytes..story_end]
}
