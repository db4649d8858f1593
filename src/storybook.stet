// Reads a story a part at a time. Its size has to be known first, since a frame begins with that.
import crc
import file_details
import io
import unix
import ./shrinking { noticing_shrinks }

// A file in /proc or /sys can give the wrong size, so a small one is read whole.
pub const max_small_file = 64 * 1024

pub unique type Storybook {
  pub readonly size: Size,
  pub readonly unread: Size,
  source: Source,
  pub readonly used: ProofOnly<List<u8>> = proof_only([]),  // the parts that it has passed on
}

unique type Source = file(StoryFile) | memory(List<u8>)

// A story that comes through a pipe is held in memory, since that's the only way to learn its size.
pub fn open(path: Path?) -> Storybook {
  claim if succeeds { result.unread == result.size and result.used.is_empty() }

  opened = if path is some(named) { some(io.open(named)) } else { io.open_stdin() }
  file = take opened else return in_memory(io.read_stdin())
  at_first = file_details.metadata_of(file)
  if at_first.kind is not :file or at_first.size <= max_small_file {
    return in_memory(file.read_all())
  }

  in_file(file, at_first)
}

fn in_file(take file: io.File, at_first: unix.Metadata) -> Storybook {
  input = file.reader()
  size = at_first.size
  Storybook { size, unread: size, source: :file(StoryFile { input, file, at_first }) }
}

fn in_memory(take story: List<u8>) -> Storybook {
  Storybook { size: story.size, unread: story.size, source: :memory(story) }
}

fn Storybook.rewound(take self) -> Storybook {
  match take @source {
    :memory(story) => in_memory(story)
    :file(story) => {
      now = file_details.metadata_of(story.file)
      in_file(take story.file, now)
    }
  }
}

// A story that can be read any number of times. With no path, it's standard input.
pub unique type Story { path: Path?, kept: Storybook? }

// Fails unless the story can be opened.
pub fn find(path: Path?) -> Story {
  var story = Story { path, kept: none }
  story.put_back(open(path))
  story
}

// Starts a reading, which has to be put back before the next.
pub fn Story.take_out(edit self) -> Storybook {
  claim if succeeds { result.unread == result.size and result.used.is_empty() }

  book = @kept.take() else return open(@path)
  book.rewound()
}

// A file that can be opened again is closed, since an evening may have more stories than a program
// may have open files.
pub fn Story.put_back(edit self, take book: Storybook) {
  if @path is none or book.source is :memory(_) { @kept = book }
}

// Calls `use` on the next `max_bytes` bytes of the story, or on all that are left. It fails instead
// if it finds that the story's file has changed, so that two stories aren't spliced together.
pub inline fn Storybook.with_next<R: Owned>(edit self, max_bytes: Size, use: fn([u8]) -> R) -> R {
  start = @size - @unread
  count = min(max_bytes, @unread)
  @unread -= count
  match edit @source {
    :memory(story) => {
      part = story[start..][..count]
      @used = proof_only(@used + part)
      use(part)
    }
    :file(story) => {
      story.fill(count)
      part = story.input.buffered()[..count]
      @used = proof_only(@used + part)
      answer = use(part)
      story.input.skip(count)
      answer
    }
  }
}

unique type StoryFile {
  input: io.Reader,
  file: io.File,
  at_first: unix.Metadata,
  checksum: u64 = 0,  // of the parts so far
}

// Reads the next part. The file is looked at afterward, since it could change between a look and a
// read.
fn StoryFile.fill(edit self, count: Size) {
  filled = noticing_shrinks(() => @input.fill(count))
  now = file_details.metadata_of(@file)
  if filled < count or now.size != @at_first.size or now.modified != @at_first.modified {
    fail @file.error(:changed)
  }

  @checksum = crc.crc64(@checksum, @input.buffered()[..count])

  // `cp -p` puts `modified` back, but nothing can do that to `changed`. That also moves when the
  // file is renamed or removed, so then only its bytes can tell whether it's still the same story.
  is_last = @input.position() + count == now.size
  if is_last and now.changed != @at_first.changed and checksum_of(@file) != @checksum {
    fail @file.error(:changed)
  }
}

fn checksum_of(file: io.File) -> u64 {
  var checksum = u64(0)
  noticing_shrinks(() => file.read_with(chunk => { checksum = crc.crc64(checksum, chunk) }))
  checksum
}
