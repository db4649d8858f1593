// Opens a story, and reads it once, a part at a time. Its size has to be known first, since a frame
// begins with that.
import file_details
import io
import ./change_check { ChangeCheck, Rule }

// A story of up to this many bytes is short. It's read whole when it's opened, since a file in
// /proc or /sys can give the wrong size. This also decides which files' stories `send` holds all
// evening, whatever becomes of the file, and which stories it records ahead of their tellings.
pub const max_short_story = 64 * 1024

// Where an open story's bytes are.
pub unique type Source = memory(List<u8>) | file(io.File, ChangeCheck)

// With no path, it opens standard input. A story that comes through a pipe is held in memory, since
// that's the only way to learn its size. `rule` is for one that's left in its file.
pub fn Source.open(path: Path?, rule: Rule) -> Source {
  opened = if path is some(named) { some(io.open(named)) } else { io.open_stdin() }
  file = take opened else return :memory(io.read_stdin())
  at_first = file_details.metadata_of(file)
  if at_first.kind is not :file or at_first.size <= max_short_story {
    return :memory(file.read_all())
  }

  :file(file, ChangeCheck.new(rule, at_first))
}

pub fn Source.size(self) -> Size {
  match self {
    :memory(story) => story.size
    :file(_, check) => check.at_first.size
  }
}

// One reading of a story, from its start.
pub unique type StoryReader {
  pub readonly size: Size,
  pub readonly unread: Size,
  source: Source,
  input: io.Reader?,                                        // if the source is a file
  pub readonly used: ProofOnly<List<u8>> = proof_only([]),  // the parts that it has passed on
}

pub fn StoryReader.new(take source: Source) -> StoryReader {
  claim if succeeds { result.unread == result.size and result.used.is_empty() }

  input = if edit source is :file(file, check) { some(check.start(file)) } else { none }
  size = source.size()
  StoryReader { size, unread: size, source, input }
}

// Calls `use` on the next `max_bytes` bytes of the story, or on all that are left. It fails instead
// if it finds that the story's file has changed.
pub inline fn StoryReader.with_next<R: Owned>(edit self, max_bytes: Size, use: fn([u8]) -> R) -> R {
  start = @size - @unread
  count = min(max_bytes, @unread)
  @unread -= count
  match edit @source {
    :memory(story) => {
      part = story[start..][..count]
      @used = proof_only(@used + part)
      use(part)
    }
    :file(file, check) => {
      edit input = @input else panic("a story in a file has a reader")
      check.fill(edit input, file, count)
      part = input.buffered()[..count]
      @used = proof_only(@used + part)
      answer = use(part)
      input.skip(count)
      answer
    }
  }
}

pub fn StoryReader.into_source(take self) -> Source { take @source }
