import random
import system { FakeDisk }
import ./meddling { Extent, Meddler, Meddling, Parts, Step, part_bytes }
import ./story_reader { max_short_story }

with Fs, Disk, FileInfo, FileControl = FakeDisk.new()

fn read_whole(edit story: KeptStory) -> List<u8> {
  var reader = story.take_out()
  bytes = reader.with_next(reader.size, part => copy part)
  story.put_back(reader)
  bytes
}

test "a story can be read again and again" {
  bytes = random.new(1).bytes(each(0, 1, max_short_story, max_short_story + 1))
  Fs.files["story"] = bytes
  var story = KeptStory.open("story")
  for _ in 0..3 { expect read_whole(edit story) == bytes }
}

test "a long story that's replaced between readings is an error" {
  Fs.files["story"] = List.filled(200_000, u8(1))
  var story = KeptStory.open("story")
  io.save("story", List.filled(each(1, 200_000, 210_000), u8(2)))
  expect read_whole(edit story) fails io.Error { reason: :changed, .. }
}

test "a long story that's removed between readings is an error" {
  Fs.files["story"] = List.filled(200_000, u8(1))
  var story = KeptStory.open("story")
  io.remove("story")
  expect read_whole(edit story) fails io.Error { reason: :missing, .. }
}

// Reads a story again and again, as an evening does.
unique type Teller {
  story: KeptStory,
  reader: StoryReader? = none,
  parts: List<u8> = [],
  told: List<List<u8>> = [],
}

fn Teller.read(edit self, max_bytes: Size) {
  var reader = @reader.take() else @story.take_out()
  reader.with_next(max_bytes, part => @parts.extend(part))
  if reader.unread > 0 {
    @reader = reader
  } else {
    @story.put_back(reader)
    @told.push(replace(edit @parts, []))
  }
}

fn expect_first_story_or_error(parts: Parts, steps: [Step]) {
  var meddler = Meddler.new(parts)
  var teller = Teller { story: KeptStory.open("story") }
  var is_touched = false
  first = meddler.stories[0]
  for step in steps + [Step.read_rest, Step.read_rest] {
    if step is :meddle(meddling) {
      meddler.act(meddling)
      is_touched = true
      continue
    }

    teller.read(if step is :read_part { part_bytes } else { Size.largest() }) catch e {
      expect is_touched and first.size > max_short_story
      expect e.reason is :changed | :missing and e.path == "story"
      break
    }
  }

  expect teller.told.count(told => told != first) == 0
}

test "whatever is done to its file, every telling is of the story that was first opened" (
  parts: Parts,
  steps: [Step; 5],
) {
  set_time_limit(120s)
  expect_first_story_or_error(parts, steps)
}

test "that's so for each change, before, during or after the first telling" {
  parts = each(0, 2, 3)
  extent = each(Extent.whole_file, Extent.few_bytes(parts))
  meddling = each(
    Meddling.write(extent),
    Meddling.write_and_put_time_back(extent),
    Meddling.resize(parts),
    Meddling.replace(parts),
    Meddling.add_name,
    Meddling.remove_name,
  )

  before = each(List<Step>(), [Step.read_part], [Step.read_rest])
  expect_first_story_or_error(3, before + [Step.meddle(meddling)])
}

test "that's so if its file is removed, and another of the same size and time takes the name" {
  before = each(List<Step>(), [Step.read_part], [Step.read_rest])
  expect_first_story_or_error(3, before + [Step.meddle(:remove_name), Step.meddle(:replace(3))])
}
