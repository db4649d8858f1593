import random
import system { FakeDisk }
import tasks

with Fs, Disk, FileInfo = FakeDisk.new()

test "the parts make up the story, whether it's read whole or not" {
  story = random.new(1).bytes(each(0, 1, max_small_file, max_small_file + 1, 200_000))
  Fs.files["story"] = story
  var book = open("story"), parts = List<u8>()
  expect book.size == story.size
  while book.unread > 0 { book.with_next(70_000, part => parts.extend(part)) }
  expect parts == story
}

test "a long story that shrinks as it's read is an error" {
  Fs.files["story"] = List.filled(200_000, u8(1))
  var book = open("story")
  Fs.files["story"] = List.filled(100_000, u8(1))
  expect book.with_next(book.size, part => part.size) fails io.Error { reason: :changed, .. }
}

test "no part is used once another story has been written over the file" {
  Fs.files["story"] = List.filled(200_000, u8(1))
  var book = open("story"), parts = List<u8>()
  book.with_next(70_000, part => parts.extend(part))
  _ = tasks.sleep(1s)  // The disk's clock moves on.
  io.open_to_write("story").write_at(0, List.filled(each(1, 200_000, 210_000), u8(2)))
  expect book.with_next(book.unread, part => parts.extend(part)) fails io.Error {
    reason: :changed,
    ..,
  }

  expect parts == List.filled(70_000, u8(1))
}
