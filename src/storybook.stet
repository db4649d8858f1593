// Reads a story a part at a time. Its size has to be known first, since a frame begins with that.
import file_details
import io
import ./change_check { ChangeCheck, Rule }

// A story of up to this many bytes is short, and is read whole when it's opened. So a file in /proc
// or /sys, which can give the wrong size, is read rightly. And `send` holds a short story all
// evening, whatever becomes of its file, and records its light just once if there's room.
pub const max_short_story = 64 * 1024

// Where an open story's bytes are.
pub unique type Source = memory(List<u8>) | file(io.File, ChangeCheck)

// With no path, it opens standard input. A story that comes through a pipe is held in memory, since
// that's the only way to learn its size. `rule` is for one that's left in its file.
pub fn Source.open(path: Path?, rule: Rule) -> Source {
  opened = if path is some(named) { some(io.open(named)) } else { io.open_stdin() }
  file = take opened else return :memory(io.read_stdin())
  at_first = file_details.metadata_of(file)
  if at_first.kind is not :file or at_first.size <= max_short_story {
    return :memory(file.read_all())
  }

  :file(file, ChangeCheck.new(rule, at_first))
}

pub fn Source.size(self) -> Size {
  match self {
    :memory(story) => story.size
    :file(_, check) => check.at_first.size
  }
}

// One reading of a story, from its start.
pub unique type Storybook {
  pub readonly size: Size,
  pub readonly unread: Size,
  source: Source,
  input: io.Reader?,                                        // if the source is a file
  pub readonly used: ProofOnly<List<u8>> = proof_only([]),  // the parts that it has passed on
}

pub fn Storybook.new(take source: Source) -> Storybook {
  claim if succeeds { result.unread == result.size and result.used.is_empty() }

  input = if edit source is :file(file, check) { some(check.start(file)) } else { none }
  size = source.size()
  Storybook { size, unread: size, source, input }
}

// Calls `use` on the next `max_bytes` bytes of the story, or on all that are left. It fails instead
// if it finds that the story's file has changed.
pub inline fn Storybook.with_next<R: Owned>(edit self, max_bytes: Size, use: fn([u8]) -> R) -> R {
  start = @size - @unread
  count = min(max_bytes, @unread)
  @unread -= count
  match edit @source {
    :memory(story) => {
      part = story[start..][..count]
      @used = proof_only(@used + part)
      use(part)
    }
    :file(file, check) => {
      edit input = @input else panic("a story in a file has a reader")
      check.fill(edit input, file, count)
      part = input.buffered()[..count]
      @used = proof_only(@used + part)
      answer = use(part)
      input.skip(count)
      answer
    }
  }
}

pub fn Storybook.into_source(take self) -> Source { take @source }

// The stories of an evening. Each turn is a position in `stories`.
pub unique data Round { stories: List<Story>, turns: List<Size> }

// Fails unless every story can be opened. A pipe can only be read once, so paths that lead to the
// same pipe or file share one story. With no paths, the round is standard input.
pub fn find_round(paths: [Path]) -> Round {
  claim if succeeds { result.turns.size == max(paths.size, 1) }

  if paths.is_empty() { return Round { stories: [Story.open(none)], turns: [0] } }

  // These come first, since a pipe may take a long time, and a removed file's inode can be reused.
  identities = paths.map(path => identity_of(path))
  var round = Round { stories: [], turns: [] }, positions = Map<Identity, Size>()
  for i, identity in identities {
    new = round.stories.size
    position = if identity is some(known) { positions.get_or_insert(known, new) } else { new }
    if position == new { round.stories.push(Story.open(paths[i])) }
    round.turns.push(position)
  }

  round
}

data Identity { device: Int, inode: Int }

// This doesn't open the path, which would let a named pipe's next writer in. If the path can't be
// looked at, opening it will say why.
fn identity_of(path: Path) -> Identity? {
  stat = try (io.stat(path) catch _ { none })
  Identity { device: stat.device, inode: stat.inode }
}

// A story that can be read any number of times, and is the same each time.
pub unique type Story { pub readonly size: Size, place: Place }

// A long file that has a name is closed between readings, since an evening may have more stories
// than a program may have open files. Any other story stays open, and is none while it's being
// read.
unique type Place = open(Source?) | closed(Path, ChangeCheck)

// With no path, it opens standard input.
pub fn Story.open(path: Path?) -> Story {
  source = Source.open(path, :first_story)
  size = source.size()
  if path is some(named) and source is :file(_, check) {
    return Story { size, place: :closed(named, check) }
  }

  Story { size, place: :open(source) }
}

// Starts a reading, which has to be put back before the next. It fails, now or before its last
// part, if it might not be of the story that was first opened.
pub fn Story.take_out(edit self) -> Storybook {
  claim if succeeds { result.unread == result.size and result.used.is_empty() }
  claim if succeeds { result.size == old @size }

  book = Storybook.new(match edit @place {
    :open(source) => source.take() else panic("the last reading was put back")
    :closed(path, check) => :file(io.open(path), check)
  })

  if book.size != @size { panic("what was put back is this story") }
  book
}

pub fn Story.put_back(edit self, take book: Storybook) {
  source = book.into_source()
  match edit @place {
    :open(kept) => kept = source
    :closed(_, kept) => {
      :file(_, check) = source else panic("what's put back is this story")
      kept = check
    }
  }
}
