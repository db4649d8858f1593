// Chooses which of an evening's stories to record ahead. The rest are streamed for each telling.
import ./batches { RecordedTelling }
import ./dimmer { Dimmer }
import ./kept_story { KeptStory }
import ./recording { block_bytes }
import ./story_reader { max_short_story }

pub unique type Prepared = recorded(RecordedTelling) | streamed(KeptStory)

pub fn Prepared.size(self) -> Size {
  match self {
    :recorded(recorded) => recorded.story_size
    :streamed(story) => story.size
  }
}

// At a dim setting, a recording is ten times its story's size. This is how much more memory the
// recordings may take than the stories that they replace.
const room_for_recordings = 16 * 1024 * 1024

// Records the short stories, while there's room.
pub fn prepare(take stories: List<KeptStory>, dimmer: Dimmer) -> List<Prepared> {
  var prepared = List<Prepared>(), room = room_for_recordings
  for story in take stories {
    growth = recording.blocks_for(story.size, dimmer) * block_bytes - story.size
    if story.size <= max_short_story and growth <= room {
      room -= growth
      var short = story, reader = short.take_out()
      telling = reader.with_next(reader.size, whole => RecordedTelling.of(whole, dimmer))
      prepared.push(:recorded(telling))
    } else {
      prepared.push(:streamed(story))
    }
  }

  prepared
}
