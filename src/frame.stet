// Puts a story in a frame, which says where it ends and shows whether it was damaged:
//
//   8 bytes   the story's length, lowest byte first
//   n bytes   the story
//   padding   the fewest zero bytes that make the frame fill whole groups of blocks
//   8 bytes   the CRC-64 of all the rest, lowest byte first
//
// Eight blocks make a group, which carries `width` bytes, so no bits are left over.
//
// The checksum comes last, so that a damaged length can't move it. A CRC-64 catches all damage that
// lies within 64 bits in a row, and a block carries at most 60, so one bad block is always caught.
part proofs/frame

import crc
import ./dimmer { Width }

pub const length_bytes = 8
pub const checksum_bytes = 8

pub table Damage | message: Str {
  cut_short      | "the light stops before the story ends"
  runs_on        | "the light goes on after the story ends"
  bad_checksum   | "the checksum doesn't match"
  bad_padding    | "the padding isn't blank"
}

// The story's frame, as it's described above.
pub spec fn frame_of(story: [u8], width: Width) -> [u8] {
  opaque
  padding = repeated_byte(0, (-16 - story.size).floor_mod(width))
  checked = u64.wrap(story.size).le_bytes() + story + padding
  checked + crc.crc64_of(0, checked).le_bytes()
}

// The bytes after a frame's length: as many as that says, or as many as there are so far.
pub spec fn story_in(frame: [u8]) -> [u8] {
  opaque
  if frame.size < 8 { [] } else { frame[8..min(8 + frame.load_le64(0), frame.size)] }
}

// A story that's framed and then unframed comes back the same.
pub proof fn frame_has_story(story: [u8], width: Width) {
  require story.size <= u64.max_value()

  spec frame = frame_of(story, width)
  claim story_in(frame) == story
  claim frame.size % width == 0 and 0 <= frame.size - story.size - 16 < width
}

// Makes a frame as its story goes by, and gives it out in whole groups.
pub type Wrapper {
  pub readonly width: Width,
  pub readonly missing: Size,
  story_size: Size,
  checksum: u64,
  held: List<u8>,
  pub readonly story: ProofOnly<List<u8>> = proof_only([]),  // all that it has taken
  pub readonly given: ProofOnly<List<u8>> = proof_only([]),  // all that it has given out
}
  claim @story.size + @missing == @story_size
  claim @given + @held == u64(@story_size).le_bytes() + @story and @given.size % @width == 0
  claim @checksum == crc.crc64_of(0, @given + @held)

pub fn Wrapper.new(story_size: Size, width: Width) -> Wrapper {
  claim result.width == width and result.missing == story_size
  claim result.story.is_empty() and result.given.is_empty()

  length = u64(story_size).le_bytes()
  Wrapper {
    width,
    story_size,
    missing: story_size,
    checksum: crc.crc64(0, length),
    held: copy length[..],
  }
}

// How many bytes of the frame it has yet to give out.
pub fn Wrapper.held_bytes(self) -> Size { @held.size }

// What it has given out so far holds the start of the story, and nothing else.
pub proof fn gives_out_story(wrapper: Wrapper) {
  claim story_in(wrapper.given).is_prefix_of(wrapper.story)
    and wrapper.story.size <= u64.max_value()
}

// Takes the next part of the story, and returns the groups that are now complete.
pub fn Wrapper.add(edit self, part: [u8]) -> List<u8> {
  require part.size <= @missing
  claim @story == old @story + part and @given == old @given + result
  claim @width == old @width and result.size % @width == 0 and @missing == old @missing - part.size

  @missing -= part.size
  @checksum = crc.crc64(@checksum, part)
  var groups = concat([@held, part])
  @held = groups.split_off(groups.size.round_down(@width))
  (@story, @given) = (proof_only(@story + part), proof_only(@given + groups))
  groups
}

// Returns the rest of the frame, once it has had the whole story.
pub fn Wrapper.finish(take self) -> List<u8> {
  require @missing == 0
  claim @given + result == frame_of(@story, @width) and result.size % @width == 0

  padding = List.filled(padding_size(@story_size, @width), u8(0))
  checksum = crc.crc64(@checksum, padding)
  proof frame_is_made_of(@story, @width, @given + @held, padding, checksum)
  rest = concat([@held, padding, checksum.le_bytes()])
  rest
}

fn padding_size(story_size: Size, width: Width) -> Int {
  claim result == (-16 - story_size).floor_mod(width) and 0 <= result < width

  unpadded = length_bytes + story_size + checksum_bytes
  unpadded.round_up(width) - unpadded
}

pub fn size_for(story_size: Size, width: Width) -> Int {
  claim result == size_of_frame(story_size, width) and result % width == 0

  length_bytes + story_size + padding_size(story_size, width) + checksum_bytes
}

// Returns the story, if these bytes are exactly its frame.
pub fn checked_story(frame: [u8], checksum: u64, width: ProofOnly<Width>) -> [u8]? {
  proved require frame.size >= 16, frame.size == size_of_frame(frame.load_le64(0), width)
  proved require checksum == crc.crc64_of(0, frame[..frame.size - 8])
  claim (result is not none) == (frame == frame_of(story_in(frame), width))
  claim if result is some(story) { story == story_in(frame) }

  proof what_makes_a_frame(frame, width)
  story_end = length_bytes + Int(frame.load_le64(0))
  checksum_at = frame.size - checksum_bytes
  if checksum != frame.load_le64(checksum_at) { return none }
  if frame[story_end..checksum_at].any(byte => byte != 0) { return none }
  frame[length_bytes..story_end]
}

// Takes a frame apart as it goes by. It keeps what comes before the story, and what comes after.
pub type Unwrapper {
  length: List<u8>,
  told: Size,
  checksum: u64,
  ending: List<u8>,
  pub readonly frame: ProofOnly<List<u8>> = proof_only([]),  // all that it has taken
}
  claim @length == @frame[..min(length_bytes, @frame.size)]
  claim @told == if @frame.size < 8 { 0 } else { min(@frame.load_le64(0), @frame.size - 8) }
  claim @checksum == crc.crc64_of(0, @frame[..@length.size + @told])
  claim @ending == @frame[@length.size + @told..min(@length.size + @told + max_ending, @frame.size)]

// This is more than any frame has after its story.
const max_ending = 60 + checksum_bytes

pub fn Unwrapper.new() -> Unwrapper {
  claim result.frame.is_empty() and story_in(result.frame).is_empty()

  Unwrapper { length: [], told: 0, checksum: 0, ending: [] }
}

// Takes the next piece of the frame, and returns the part of the story that's in it.
pub fn Unwrapper.add(edit self, take piece: List<u8>) -> List<u8> {
  claim @frame == old @frame + old piece
  claim story_in(@frame) == story_in(old @frame) + result

  spec frame = @frame + piece
  start = min(length_bytes - @length.size, piece.size)
  @length.extend(piece[..start])
  untold = (@length.le64(0) else 0) - u64(@told)
  end = start + Int(min(untold, u64(piece.size - start)))
  @told += end - start
  @checksum = crc.crc64(@checksum, piece[..end])
  @ending.extend(piece[end..].first_items(max_ending - @ending.size))

  @frame = proof_only(frame)
  piece.truncate(end)
  piece.remove_range(0, start)
  piece
}

// Fails unless the pieces were exactly the frame of the story that was returned.
pub fn Unwrapper.finish(self, width: Width) fails Damage {
  claim succeeds == (@frame == frame_of(story_in(@frame), width))

  proof what_makes_a_frame(@frame, width)
  if @length.le64(0) != u64(@told) { fail :cut_short }
  checksum_at = padding_size(@told, width)
  if @ending.size < checksum_at + checksum_bytes { fail :cut_short }
  if @ending.size > checksum_at + checksum_bytes { fail :runs_on }

  padding = @ending[..checksum_at]
  prove @frame[..@frame.size - 8] == @frame[..8 + @told] + padding
  proof checksum_goes_on(0, @frame[..8 + @told], padding)
  if crc.crc64(@checksum, padding) != @ending.load_le64(checksum_at) { fail :bad_checksum }
  if padding.any(byte => byte != 0) { fail :bad_padding }
}
