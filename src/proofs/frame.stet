part of frame

proof fn checksum_goes_on(start: u64, first: [u8], second: [u8]) {
  claim crc.crc64_of(crc.crc64_of(start, first), second) == crc.crc64_of(start, first + second)
  claim crc.crc64_of(start, []) == start
}

proof fn load_reads_bytes(bytes: [u8], at: Int, number: u64) {
  require 0 <= at, at + 8 <= bytes.size
  claim (bytes.load_le64(at) == number) == (bytes[at..at + 8] == number.le_bytes())
}

proof fn frame_is_made_of(story: [u8], width: Width, start: [u8], padding: [u8], checksum: u64) {
  require story.size <= u64.max_value(), start == u64(story.size).le_bytes() + story
  require padding.size == (-16 - story.size).floor_mod(width), every byte in padding { byte == 0 }
  require checksum == crc.crc64_of(0, start + padding)
  claim frame_of(story, width) == start + padding + checksum.le_bytes()
}

pub proof fn parts_of_frame(story: [u8], width: Width) {
  require story.size <= u64.max_value()

  spec frame = frame_of(story, width)
  claim frame.size == 16 + story.size + (-16 - story.size).floor_mod(width)
  claim frame.size % width == 0 and 0 <= frame.size - story.size - 16 < width
  claim frame.load_le64(0) == story.size and frame[8..8 + story.size] == story
  claim every i in 8 + story.size..frame.size - 8 { frame[i] == 0 }
  claim frame.load_le64(frame.size - 8) == crc.crc64_of(0, frame[..frame.size - 8])

  start = u64(story.size).le_bytes() + story
  padding = repeated_byte(0, (-16 - story.size).floor_mod(width))
  checksum = crc.crc64_of(0, start + padding)
  frame_is_made_of(story, width, start, padding, checksum)
  prove frame[..frame.size - 8] == start + padding
  load_reads_bytes(frame, 0, u64(story.size))
}

pub spec fn size_of_frame(story_size: Int, width: Width) -> Int {
  16 + story_size + (-16 - story_size).floor_mod(width)
}

// These are the checks that Unwrapper.finish makes.
spec fn passes_checks(frame: [u8], width: Width) -> Bool {
  frame.size >= 16
    and frame.size == 16 + frame.load_le64(0) + (-16 - Int(frame.load_le64(0))).floor_mod(width)
    and frame.load_le64(frame.size - 8) == crc.crc64_of(0, frame[..frame.size - 8])
    and every byte in frame[8 + frame.load_le64(0)..frame.size - 8] { byte == 0 }
}

proof fn what_makes_a_frame(frame: [u8], width: Width) {
  claim (frame == frame_of(story_in(frame), width)) == passes_checks(frame, width)

  story = story_in(frame)
  if frame == frame_of(story, width) {
    parts_of_frame(story, width)
    prove passes_checks(frame, width)
  }

  if passes_checks(frame, width) {
    prove story.size == frame.load_le64(0)
    checksum = frame.load_le64(frame.size - 8)
    load_reads_bytes(frame, 0, u64(story.size))
    load_reads_bytes(frame, frame.size - 8, checksum)
  }
}
