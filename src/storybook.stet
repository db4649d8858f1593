// Reads a story a part at a time. Its size has to be known first, since a frame begins with that.
import io

// A file in /proc or /sys can give the wrong size, so a small one is read whole.
pub const max_small_file = 64 * 1024

pub unique type Storybook { pub readonly size: Size, pub readonly unread: Size, source: Source }

unique type Source = file(io.Reader) | memory(List<u8>)

// A story that comes through a pipe is held in memory, since that's the only way to learn its size.
pub fn open(path: Path?) -> Storybook {
  input = io.reader_or_stdin(path)
  if input.size() is some(file_size) and file_size - input.position() > max_small_file {
    size = file_size - input.position()
    return Storybook { size, unread: size, source: :file(input) }
  }

  story = input.read_all()
  Storybook { size: story.size, unread: story.size, source: :memory(story) }
}

// Calls `use` on the next `max_bytes` bytes of the story, or on all that are left.
pub fn Storybook.with_next<R: Owned>(edit self, max_bytes: Size, use: fn([u8]) -> R) -> R {
  start = @size - @unread
  count = min(max_bytes, @unread)
  @unread -= count
  match edit @source {
    :memory(story) => use(story[start..][..count])
    :file(input) => {
      if input.fill(count) < count { fail io.Error { path: input.name, reason: :changed } }
      used = use(input.buffered()[..count])
      input.skip(count)
      used
    }
  }
}
