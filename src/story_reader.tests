import random
import system { FakeDisk }
import tasks
import ./meddling { Meddler, Step, part_bytes }

with Fs, Disk, FileInfo, FileControl = FakeDisk.new()

// This is how `report` reads a story.
fn read_once() -> StoryReader { StoryReader.new(Source.open("story", :any_one_story)) }

test "the parts make up the story, whether it's read whole or not" {
  story = random.new(1).bytes(each(0, 1, max_short_story, max_short_story + 1, 200_000))
  Fs.files["story"] = story
  var reader = read_once(), parts = List<u8>()
  expect reader.size == story.size
  while reader.unread > 0 { reader.with_next(70_000, part => parts.extend(part)) }
  expect parts == story
}

test "a long story that shrinks as it's read is an error" {
  Fs.files["story"] = List.filled(200_000, u8(1))
  var reader = read_once()
  Fs.files["story"] = List.filled(100_000, u8(1))
  expect reader.with_next(reader.size, part => part.size) fails io.Error { reason: :changed, .. }
}

test "no part is used once another story has been written over the file" {
  Fs.files["story"] = List.filled(200_000, u8(1))
  var reader = read_once(), parts = List<u8>()
  reader.with_next(70_000, part => parts.extend(part))
  _ = tasks.sleep(1s)  // The disk's clock moves on.
  io.open_to_write("story").write_at(0, List.filled(each(1, 200_000, 210_000), u8(2)))
  expect reader.with_next(reader.unread, part => parts.extend(part)) fails io.Error {
    reason: :changed,
    ..,
  }

  expect parts == List.filled(70_000, u8(1))
}

test "whatever is done to its file, a story that's read to the end was once in that file" {
  set_time_limit(120s)
  kinds: List<Step> = [
    :read_part,
    :meddle(:write(:whole_file)),
    :meddle(:write_and_put_time_back(:whole_file)),
    :meddle(:add_name),
    :meddle(:remove_name),
  ]

  steps = [each(kinds), each(kinds), each(kinds), each(kinds)]
  var meddler = Meddler.new(3), reader = read_once(), parts = List<u8>()
  for step in steps[..] + [Step.read_part; 3] {
    if step is :meddle(meddling) {
      meddler.act(meddling)
    } else if reader.unread > 0 {
      reader.with_next(part_bytes, part => parts.extend(part)) catch e {
        expect e.reason is :changed and meddler.stories.size > 1
        return
      }
    }
  }

  expect meddler.stories.has(parts)
}
