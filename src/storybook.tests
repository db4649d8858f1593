import file_details
import random
import system { FakeDisk }
import tasks

with Fs, Disk, FileInfo, FileControl = FakeDisk.new()

test "the parts make up the story, whether it's read whole or not" {
  story = random.new(1).bytes(each(0, 1, max_small_file, max_small_file + 1, 200_000))
  Fs.files["story"] = story
  var book = open("story"), parts = List<u8>()
  expect book.size == story.size
  while book.unread > 0 { book.with_next(70_000, part => parts.extend(part)) }
  expect parts == story
}

fn read_whole(edit story: Story) -> List<u8> {
  var book = story.take_out()
  bytes = book.with_next(book.size, part => copy part)
  story.put_back(book)
  bytes
}

test "a story can be read again and again" {
  bytes = random.new(1).bytes(each(0, 1, max_small_file, max_small_file + 1))
  Fs.files["story"] = bytes
  var story = find("story")
  for _ in 0..3 { expect read_whole(edit story) == bytes }
}

test "a long story that's replaced between readings is an error" {
  Fs.files["story"] = List.filled(200_000, u8(1))
  var story = find("story")
  io.save("story", List.filled(each(1, 200_000, 210_000), u8(2)))
  expect read_whole(edit story) fails io.Error { reason: :changed, .. }
}

test "a long story that's removed between readings is an error" {
  Fs.files["story"] = List.filled(200_000, u8(1))
  var story = find("story")
  io.remove("story")
  expect read_whole(edit story) fails io.Error { reason: :missing, .. }
}

test "a long story that shrinks as it's read is an error" {
  Fs.files["story"] = List.filled(200_000, u8(1))
  var book = open("story")
  Fs.files["story"] = List.filled(100_000, u8(1))
  expect book.with_next(book.size, part => part.size) fails io.Error { reason: :changed, .. }
}

test "no part is used once another story has been written over the file" {
  Fs.files["story"] = List.filled(200_000, u8(1))
  var book = open("story"), parts = List<u8>()
  book.with_next(70_000, part => parts.extend(part))
  _ = tasks.sleep(1s)  // The disk's clock moves on.
  io.open_to_write("story").write_at(0, List.filled(each(1, 200_000, 210_000), u8(2)))
  expect book.with_next(book.unread, part => parts.extend(part)) fails io.Error {
    reason: :changed,
    ..,
  }

  expect parts == List.filled(70_000, u8(1))
}

const part_count = 3
const part_bytes = max_small_file / 2

// The story's reader takes a turn, or another program does something to its file.
type Step = read_part | write | write_and_put_time_back | add_name | remove_name

// The other program. It remembers every story that the file has held.
type Meddler { file: io.File, names: List<Text>, stories: List<List<u8>> }

fn Meddler.new() -> Meddler {
  var meddler = Meddler { file: io.open_to_write("story"), names: ["story"], stories: [] }
  meddler.write()
  meddler
}

fn Meddler.write(edit self) {
  story = List.filled(part_count * part_bytes, u8(@stories.size))
  @file.write_at(0, story)
  @stories.push(story)
}

fn Meddler.act(edit self, step: Step) {
  _ = tasks.sleep(1s)  // The disk's clock moves on.
  match step {
    :read_part => {}
    :write => @write()
    :write_and_put_time_back => {
      modified = @file.stat().modified
      @write()
      file_details.set_metadata(@file, modified: modified)
    }
    :add_name => if @names.last() is some(name) {
      file_details.make_hard_link("./{name}", "./{name}+")
      @names.push("{name}+")
    }
    :remove_name => if @names.pop() is some(name) { io.remove("./{name}") }
  }
}

test "whatever is done to its file, a story that's read to the end was once in that file" {
  set_time_limit(120s)
  steps = [each(Step.all), each(Step.all), each(Step.all), each(Step.all)]
  var meddler = Meddler.new(), book = open("story"), parts = List<u8>()
  for step in steps[..] + [Step.read_part; part_count] {
    meddler.act(step)
    if step is not :read_part or book.unread == 0 { continue }
    book.with_next(part_bytes, part => parts.extend(part)) catch e {
      expect e.reason is :changed and meddler.stories.size > 1
      return
    }
  }

  expect meddler.stories.has(parts)
}

// Reads a story again and again, as an evening does.
unique type Teller {
  story: Story,
  book: Storybook? = none,
  parts: List<u8> = [],
  told: List<List<u8>> = [],
}

fn Teller.read(edit self, max_bytes: Size) {
  var book = @book.take() else @story.take_out()
  book.with_next(max_bytes, part => @parts.extend(part))
  if book.unread > 0 {
    @book = book
  } else {
    @story.put_back(book)
    @told.push(replace(edit @parts, []))
  }
}

// Up to two parts make a short story, and more make a long one.
type Parts = Int where 0 <= it <= 4

type Event = read_part | read_rest | meddle(Meddling, Parts)
type Meddling = write | write_and_put_time_back | resize | replace | remove

fn meddle(meddling: Meddling, parts: Parts) {
  _ = tasks.sleep(1s)  // The disk's clock moves on.
  file = io.open_to_write("story")
  modified = file.stat().modified
  match meddling {
    :write => file.write_at(parts * part_bytes, "new")
    :write_and_put_time_back => {
      file.write_at(parts * part_bytes, "new")
      file_details.set_metadata(file, modified: modified)
    }
    :resize => file.resize(parts * part_bytes)
    :replace => {
      io.save("story", List.filled(parts * part_bytes, u8(2)))
      file_details.set_metadata(io.open_to_write("story"), modified: modified)
    }
    :remove => io.remove("story")
  }
}

fn expect_first_story_or_error(parts: Parts, events: [Event]) {
  first = List.filled(parts * part_bytes, u8(1))
  io.save("story", first)
  var teller = Teller { story: find("story") }, is_touched = false
  for event in events + [Event.read_rest, Event.read_rest] {
    if event is :meddle(meddling, at) {
      meddle(meddling, at)
      is_touched = true
      continue
    }

    teller.read(if event is :read_part { part_bytes } else { Size.largest() }) catch e {
      expect is_touched and first.size > max_small_file
      expect e.reason is :changed | :missing and e.path == "story"
      break
    }
  }

  expect teller.told.count(told => told != first) == 0
}

test "whatever is done to its file, every telling is of the story that was first opened" (
  parts: Parts,
  events: [Event; 5],
) {
  set_time_limit(120s)
  expect_first_story_or_error(parts, events)
}

test "that's so for each change, before, during or after the first telling" {
  meddling = Event.meddle(each(Meddling.all), each(0, 2, 3))
  before = each(List<Event>(), [Event.read_part], [Event.read_rest])
  expect_first_story_or_error(3, before + [meddling])
}
