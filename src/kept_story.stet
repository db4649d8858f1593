// Keeps a story between its tellings.
import io
import ./change_check { ChangeCheck }
import ./story_reader { Source, StoryReader }

// A story that can be read any number of times, and is the same each time.
pub unique type KeptStory { pub readonly size: Size, place: Place }

// A long file that has a name is closed between readings, since an evening may have more stories
// than a program may have open files. Any other source stays open, and is none during a reading.
unique type Place = open(Source?) | closed(Path, ChangeCheck)

// With no path, it opens standard input.
pub fn KeptStory.open(path: Path?) -> KeptStory {
  source = Source.open(path, :first_story)
  size = source.size()
  if path is some(named) and source is :file(_, check) {
    return KeptStory { size, place: :closed(named, check) }
  }

  KeptStory { size, place: :open(source) }
}

// Starts a reading, which has to be put back before the next. It fails, now or before its last
// part, if it might not be of the story that was first opened.
pub fn KeptStory.take_out(edit self) -> StoryReader {
  claim if succeeds { result.unread == result.size and result.used.is_empty() }
  claim if succeeds { result.size == old @size }

  reader = StoryReader.new(match edit @place {
    :open(source) => source.take() else panic("the last reading was put back")
    :closed(path, check) => :file(io.open(path), check)
  })

  if reader.size != @size { panic("what was put back is this story") }
  reader
}

pub fn KeptStory.put_back(edit self, take reader: StoryReader) {
  source = reader.into_source()
  match edit @place {
    :open(kept) => kept = source
    :closed(_, kept) => {
      :file(_, check) = source else panic("what's put back is this story")
      kept = check
    }
  }
}
