// Puts a story in a frame, which says where it ends and shows whether it was damaged:
//
//   8 bytes   the story's length, lowest byte first
//   n bytes   the story
//   padding   the fewest zero bytes that make the frame fill whole groups of blocks
//   8 bytes   the CRC-64 of all the rest, lowest byte first
//
// Eight blocks make a group, which carries `width` bytes, so no bits are left over.
//
// The checksum comes last, so that a damaged length can't move it. A CRC-64 catches all damage that
// lies within 64 bits in a row, and a block carries at most 60, so one bad block is always caught.
import crc
import ./dimmer { Width }

const length_bytes = 8
const checksum_bytes = 8

pub table Damage | message: Str {
  cut_short      | "the light stops before the story ends"
  runs_on        | "the light goes on after the story ends"
  bad_checksum   | "the checksum doesn't match"
  bad_padding    | "the padding isn't blank"
}

// Makes a frame as its story goes by, and gives it out in whole groups.
pub type Wrapper { width: Width, story_size: Size, missing: Size, checksum: u64, held: List<u8> }

pub fn Wrapper.new(story_size: Size, width: Width) -> Wrapper {
  length = u64(story_size).le_bytes()
  Wrapper {
    width,
    story_size,
    missing: story_size,
    checksum: crc.crc64(0, length),
    held: copy length[..],
  }
}

// How many bytes of the frame it has yet to give out.
pub fn Wrapper.held_bytes(self) -> Size { @held.size }

// Takes the next part of the story, and returns the groups that are now complete.
pub fn Wrapper.add(edit self, part: [u8]) -> List<u8> {
  require part.size <= @missing

  @missing -= part.size
  @checksum = crc.crc64(@checksum, part)
  var groups = concat([@held, part])
  @held = groups.split_off(groups.size.round_down(@width))
  groups
}

// Returns the rest of the frame, once it has had the whole story.
pub fn Wrapper.finish(take self) -> List<u8> {
  require @missing == 0

  padding = List.filled(padding_size(@story_size, @width), u8(0))
  concat([@held, padding, crc.crc64(@checksum, padding).le_bytes()])
}

fn padding_size(story_size: Size, width: Width) -> Int {
  unpadded = length_bytes + story_size + checksum_bytes
  unpadded.round_up(width) - unpadded
}

// Takes a frame apart as it goes by. It keeps what comes before the story, and what comes after.
pub type Unwrapper { length: List<u8>, told: Size, checksum: u64, ending: List<u8> }

// This is more than any frame has after its story.
const max_ending = 60 + checksum_bytes

pub fn Unwrapper.new() -> Unwrapper { Unwrapper { length: [], told: 0, checksum: 0, ending: [] } }

// Takes the next piece of the frame, and returns the part of the story that's in it.
pub fn Unwrapper.add(edit self, take piece: List<u8>) -> List<u8> {
  start = min(length_bytes - @length.size, piece.size)
  @length.extend(piece[..start])
  untold = (@length.le64(0) else 0) - u64(@told)
  end = start + Int(min(untold, u64(piece.size - start)))
  @told += end - start
  @checksum = crc.crc64(@checksum, piece[..end])
  @ending.extend(piece[end..].first_items(max_ending - @ending.size))

  piece.truncate(end)
  piece.remove_range(0, start)
  piece
}

// Fails unless the pieces were exactly the frame of the story that was returned.
pub fn Unwrapper.finish(self, width: Width) fails Damage {
  if @length.le64(0) != u64(@told) { fail :cut_short }
  checksum_at = padding_size(@told, width)
  if @ending.size < checksum_at + checksum_bytes { fail :cut_short }
  if @ending.size > checksum_at + checksum_bytes { fail :runs_on }

  padding = @ending[..checksum_at]
  if crc.crc64(@checksum, padding) != @ending.load_le64(checksum_at) { fail :bad_checksum }
  if padding.any(byte => byte != 0) { fail :bad_padding }
}
