import random
import system { FakeDisk }
import tasks
import ./meddling { Extent, Meddler, Meddling, Parts, Step, part_bytes }

with Fs, Disk, FileInfo, FileControl = FakeDisk.new()

// This is how `report` reads a story.
fn read_once() -> Storybook { Storybook.new(Source.open("story", :any_one_story)) }

test "the parts make up the story, whether it's read whole or not" {
  story = random.new(1).bytes(each(0, 1, max_short_story, max_short_story + 1, 200_000))
  Fs.files["story"] = story
  var book = read_once(), parts = List<u8>()
  expect book.size == story.size
  while book.unread > 0 { book.with_next(70_000, part => parts.extend(part)) }
  expect parts == story
}

fn read_whole(edit story: Story) -> List<u8> {
  var book = story.take_out()
  bytes = book.with_next(book.size, part => copy part)
  story.put_back(book)
  bytes
}

test "a story can be read again and again" {
  bytes = random.new(1).bytes(each(0, 1, max_short_story, max_short_story + 1))
  Fs.files["story"] = bytes
  var story = Story.open("story")
  for _ in 0..3 { expect read_whole(edit story) == bytes }
}

test "a long story that's replaced between readings is an error" {
  Fs.files["story"] = List.filled(200_000, u8(1))
  var story = Story.open("story")
  io.save("story", List.filled(each(1, 200_000, 210_000), u8(2)))
  expect read_whole(edit story) fails io.Error { reason: :changed, .. }
}

test "a long story that's removed between readings is an error" {
  Fs.files["story"] = List.filled(200_000, u8(1))
  var story = Story.open("story")
  io.remove("story")
  expect read_whole(edit story) fails io.Error { reason: :missing, .. }
}

test "a long story that shrinks as it's read is an error" {
  Fs.files["story"] = List.filled(200_000, u8(1))
  var book = read_once()
  Fs.files["story"] = List.filled(100_000, u8(1))
  expect book.with_next(book.size, part => part.size) fails io.Error { reason: :changed, .. }
}

test "no part is used once another story has been written over the file" {
  Fs.files["story"] = List.filled(200_000, u8(1))
  var book = read_once(), parts = List<u8>()
  book.with_next(70_000, part => parts.extend(part))
  _ = tasks.sleep(1s)  // The disk's clock moves on.
  io.open_to_write("story").write_at(0, List.filled(each(1, 200_000, 210_000), u8(2)))
  expect book.with_next(book.unread, part => parts.extend(part)) fails io.Error {
    reason: :changed,
    ..,
  }

  expect parts == List.filled(70_000, u8(1))
}

test "whatever is done to its file, a story that's read to the end was once in that file" {
  set_time_limit(120s)
  kinds: List<Step> = [
    :read_part,
    :meddle(:write(:whole_file)),
    :meddle(:write_and_put_time_back(:whole_file)),
    :meddle(:add_name),
    :meddle(:remove_name),
  ]

  steps = [each(kinds), each(kinds), each(kinds), each(kinds)]
  var meddler = Meddler.new(3), book = read_once(), parts = List<u8>()
  for step in steps[..] + [Step.read_part; 3] {
    if step is :meddle(meddling) {
      meddler.act(meddling)
    } else if book.unread > 0 {
      book.with_next(part_bytes, part => parts.extend(part)) catch e {
        expect e.reason is :changed and meddler.stories.size > 1
        return
      }
    }
  }

  expect meddler.stories.has(parts)
}

// Reads a story again and again, as an evening does.
unique type Teller {
  story: Story,
  book: Storybook? = none,
  parts: List<u8> = [],
  told: List<List<u8>> = [],
}

fn Teller.read(edit self, max_bytes: Size) {
  var book = @book.take() else @story.take_out()
  book.with_next(max_bytes, part => @parts.extend(part))
  if book.unread > 0 {
    @book = book
  } else {
    @story.put_back(book)
    @told.push(replace(edit @parts, []))
  }
}

fn expect_first_story_or_error(parts: Parts, steps: [Step]) {
  var meddler = Meddler.new(parts)
  var teller = Teller { story: Story.open("story") }
  var is_touched = false
  first = meddler.stories[0]
  for step in steps + [Step.read_rest, Step.read_rest] {
    if step is :meddle(meddling) {
      meddler.act(meddling)
      is_touched = true
      continue
    }

    teller.read(if step is :read_part { part_bytes } else { Size.largest() }) catch e {
      expect is_touched and first.size > max_short_story
      expect e.reason is :changed | :missing and e.path == "story"
      break
    }
  }

  expect teller.told.count(told => told != first) == 0
}

test "whatever is done to its file, every telling is of the story that was first opened" (
  parts: Parts,
  steps: [Step; 5],
) {
  set_time_limit(120s)
  expect_first_story_or_error(parts, steps)
}

test "that's so for each change, before, during or after the first telling" {
  parts = each(0, 2, 3)
  extent = each(Extent.whole_file, Extent.few_bytes(parts))
  meddling = each(
    Meddling.write(extent),
    Meddling.write_and_put_time_back(extent),
    Meddling.resize(parts),
    Meddling.replace(parts),
    Meddling.add_name,
    Meddling.remove_name,
  )

  before = each(List<Step>(), [Step.read_part], [Step.read_rest])
  expect_first_story_or_error(3, before + [Step.meddle(meddling)])
}

test "that's so if its file is removed, and another of the same size and time takes the name" {
  before = each(List<Step>(), [Step.read_part], [Step.read_rest])
  expect_first_story_or_error(3, before + [Step.meddle(:remove_name), Step.meddle(:replace(3))])
}
