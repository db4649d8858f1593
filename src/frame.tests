import ./plain_frame { unwrap, wrap }

// Gives a changed frame the checksum that it should now have.
fn reseal(edit frame: List<u8>) {
  checksum = crc.crc64(0, frame[..frame.size - 8])
  frame.store_le64(frame.size - 8, checksum)
}

test "the format, worked by hand" {
  frame = wrap("hi", 10)
  expect frame.size == 20
  expect frame[..12] == [2, 0, 0, 0, 0, 0, 0, 0, 'h', 'i', 0, 0]
  expect frame.load_le64(12) == 0x2c3c3b9d8d3b60e1
}

test "unwrapping undoes wrapping" (story: List<u8>, width: Width) {
  frame = wrap(story, width)
  expect frame.size % width == 0 and frame.size - story.size < 16 + width
  expect unwrap_both(frame, width) == story
}

test "a story's own zeros aren't taken for padding" {
  for size in 0..30 {
    story = List.filled(size, u8(0))
    expect unwrap_both(wrap(story, 10), 10) == story
  }
}

test "a frame that's cut anywhere, or has more after it, is refused" {
  frame = wrap("good night", 10)
  for size in 0..frame.size { expect unwrap_both(frame[..size], 10) fails :cut_short }
  expect unwrap_both(frame + List.filled(10, u8(0)), 10) fails :runs_on
}

test "any changed bit after the length fails the checksum" {
  for bit in 64..wrap("good night", 10).size * 8 {
    var frame = wrap("good night", 10)
    frame[bit / 8] ^= u8(1) << (bit % 8)
    expect unwrap_both(frame, 10) fails :bad_checksum
  }
}

test "an impossible length is refused, even with a good checksum" {
  var frame = wrap("good night", 10)
  frame.store_le64(0, each(u64(15), u64(1) << 56, u64(1) << 63, u64.max_value()))
  reseal(edit frame)
  expect unwrap_both(frame, 10) fails :cut_short
}

test "padding that isn't blank is refused, even with a good checksum" {
  var frame = wrap("hi", 10)
  frame[each(10, 11)] = 1
  reseal(edit frame)
  expect unwrap_both(frame, 10) fails :bad_padding
}

fn wrap_in_parts(story: [u8], width: Width, sizes: [u8]) -> List<u8> {
  var wrapper = Wrapper.new(story.size, width), frame = List<u8>(), at = 0
  for size in sizes {
    part = story[at..].first_items(size % 70)
    frame.append(wrapper.add(part))
    expect frame.size % width == 0
    at += part.size
  }

  frame + wrapper.add(story[at..]) + wrapper.finish()
}

test "a story that comes in parts gets the same frame" (
  story: List<u8>,
  width: Width,
  sizes: List<u8>,
) {
  expect wrap_in_parts(story, width, sizes) == wrap(story, width)
}

fn unwrap_in_pieces(frame: [u8], width: Width, size: Int) -> List<u8> fails Damage {
  var unwrapper = Unwrapper.new(), story = List<u8>()
  for piece in frame.chunks(size) { story.append(unwrapper.add(piece)) }
  unwrapper.finish(width)
  story
}

// Both versions have to give the same story, or find the same damage.
fn unwrap_both(frame: [u8], width: Width) -> List<u8> fails Damage {
  story = unwrap(frame, width) catch damage {
    for size in [1, 7, 1000] {
      expect unwrap_in_pieces(frame, width, size) fails found and found == damage
    }

    fail damage
  }

  for size in [1, 7, 1000] { expect unwrap_in_pieces(frame, width, size) == story }
  story
}

test "a frame with any length in it is judged alike by both versions" (
  story: List<u8>,
  width: Width,
  length: u8,
) {
  var frame = wrap(story, width)
  frame.store_le64(0, length)
  reseal(edit frame)
  _ = unwrap_both(frame, width) catch _ {}
}
