// Reads a story a part at a time. Its size has to be known first, since a frame begins with that.
import crc
import file_details
import io
import unix
import ./shrinking { noticing_shrinks }

// A file in /proc or /sys can give the wrong size, so a small one is read whole.
pub const max_small_file = 64 * 1024

pub unique type Storybook {
  pub readonly size: Size,
  pub readonly unread: Size,
  source: Source,
  pub readonly used: ProofOnly<List<u8>> = proof_only([]),  // the parts that it has passed on
}

unique type Source = file(StoryFile) | memory(List<u8>)

// A story that comes through a pipe is held in memory, since that's the only way to learn its size.
pub fn open(path: Path?) -> Storybook {
  claim if succeeds { result.unread == result.size and result.used.is_empty() }

  opened = if path is some(named) { some(io.open(named)) } else { io.open_stdin() }
  file = take opened else return in_memory(io.read_stdin())
  at_first = file_details.metadata_of(file)
  if at_first.kind is not :file or at_first.size <= max_small_file {
    return in_memory(file.read_all())
  }

  in_file(file, at_first, :any_one_story)
}

fn in_file(take file: io.File, at_first: unix.Metadata, wanted: Wanted) -> Storybook {
  input = file.reader()
  size = at_first.size
  Storybook { size, unread: size, source: :file(StoryFile { input, file, at_first, wanted }) }
}

fn in_memory(take story: List<u8>) -> Storybook {
  Storybook { size: story.size, unread: story.size, source: :memory(story) }
}

// The stories of an evening. Each turn is a position in `stories`.
pub unique data Round { stories: List<Story>, turns: List<Size> }

// Fails unless every story can be opened. A pipe can only be read once, so paths that lead to the
// same pipe or file share one story. With no paths, the round is standard input.
pub fn find_round(paths: [Path]) -> Round {
  claim if succeeds { result.turns.size == max(paths.size, 1) }

  if paths.is_empty() { return Round { stories: [find(none)], turns: [0] } }

  // These come first, since a pipe may take a long time, and a removed file's inode can be reused.
  identities = paths.map(path => identity_of(path))
  var round = Round { stories: [], turns: [] }, positions = Map<Identity, Size>()
  for i, identity in identities {
    new = round.stories.size
    position = if identity is some(known) { positions.get_or_insert(known, new) } else { new }
    if position == new { round.stories.push(find(paths[i])) }
    round.turns.push(position)
  }

  round
}

data Identity { device: Int, inode: Int }

// This doesn't open the path, which would let a named pipe's next writer in. If the path can't be
// looked at, opening it will say why.
fn identity_of(path: Path) -> Identity? {
  stat = try (io.stat(path) catch _ { none })
  Identity { device: stat.device, inode: stat.inode }
}

// A story that can be read any number of times, and is the same each time. With no path, it's
// standard input.
pub unique type Story { pub readonly size: Size, path: Path?, kept: Kept? }

// What's kept between readings. A file that can be opened again is closed, since an evening may
// have more stories than a program may have open files.
unique type Kept = memory(List<u8>) | open(io.File, Original) | closed(Path, Original)

// A long file as it was first opened. Its checksum is known once it has been read to the end.
data Original { metadata: unix.Metadata, checksum: u64? }

// Fails unless the story can be opened.
fn find(path: Path?) -> Story {
  book = open(path)
  var story = Story { size: book.size, path, kept: none }
  story.put_back(book)
  story
}

// Starts a reading, which has to be put back before the next. It fails, now or before its last
// part, if it might not be of the story that was first opened.
pub fn Story.take_out(edit self) -> Storybook {
  claim if succeeds { result.unread == result.size and result.used.is_empty() }
  claim if succeeds { result.size == old @size }

  kept = @kept.take() else panic("the last reading was put back")
  book = match take kept {
    :memory(story) => in_memory(story)
    :open(file, original) => from_start(file, original)
    :closed(path, original) => from_start(io.open(path), original)
  }

  if book.size != @size { panic("what was put back is this story") }
  book
}

fn from_start(take file: io.File, original: Original) -> Storybook {
  // This comes before any read, since the name may now lead to a pipe.
  if is_touched(original.metadata, file_details.metadata_of(file)) { fail file.error(:changed) }
  in_file(file, original.metadata, :first_story(original.checksum))
}

// `cp -p` puts `modified` back, but nothing can do that to `changed`. That also moves when the file
// is renamed or removed.
fn is_touched(at_first: unix.Metadata, now: unix.Metadata) -> Bool {
  not now.is_same_file(at_first) or is_written(at_first, now) or now.changed != at_first.changed
}

fn is_written(at_first: unix.Metadata, now: unix.Metadata) -> Bool {
  now.size != at_first.size or now.modified != at_first.modified
}

pub fn Story.put_back(edit self, take book: Storybook) {
  is_finished = book.unread == 0
  @kept = match take book.source {
    :memory(story) => :memory(story)
    :file(story) => {
      checksum = if is_finished { some(story.checksum) } else { none }
      original = Original { metadata: story.at_first, checksum }
      if @path is some(path) { :closed(path, original) } else { :open(take story.file, original) }
    }
  }
}

// Calls `use` on the next `max_bytes` bytes of the story, or on all that are left. It fails instead
// if it finds that the story's file has changed, so that two stories aren't spliced together.
pub inline fn Storybook.with_next<R: Owned>(edit self, max_bytes: Size, use: fn([u8]) -> R) -> R {
  start = @size - @unread
  count = min(max_bytes, @unread)
  @unread -= count
  match edit @source {
    :memory(story) => {
      part = story[start..][..count]
      @used = proof_only(@used + part)
      use(part)
    }
    :file(story) => {
      story.fill(count)
      part = story.input.buffered()[..count]
      @used = proof_only(@used + part)
      answer = use(part)
      story.input.skip(count)
      answer
    }
  }
}

unique type StoryFile {
  input: io.Reader,
  file: io.File,
  at_first: unix.Metadata,
  wanted: Wanted,
  checksum: u64 = 0,  // of the parts so far
}

// What a file's parts have to add up to.
type Wanted = any_one_story | first_story(checksum: u64?)

// Reads the next part. The file is looked at afterward, since it could change between a look and a
// read.
fn StoryFile.fill(edit self, count: Size) {
  filled = noticing_shrinks(() => @input.fill(count))
  now = file_details.metadata_of(@file)
  if filled < count or is_written(@at_first, now) { fail @file.error(:changed) }

  @checksum = crc.crc64(@checksum, @input.buffered()[..count])
  is_last = @input.position() + count == now.size
  if is_last and not @is_as_wanted(now) { fail @file.error(:changed) }
}

fn StoryFile.is_as_wanted(self, now: unix.Metadata) -> Bool {
  match @wanted {
    :any_one_story => not is_touched(@at_first, now) or checksum_of(@file) == @checksum
    // Reading a touched file again wouldn't show a write to a part that hadn't been read yet. The
    // earlier reading's checksum shows a write that moved none of the file's times.
    :first_story(earlier) =>
      not is_touched(@at_first, now) and (earlier is none or earlier == @checksum)
  }
}

fn checksum_of(file: io.File) -> u64 {
  var checksum = u64(0)
  noticing_shrinks(() => file.read_with(chunk => { checksum = crc.crc64(checksum, chunk) }))
  checksum
}
