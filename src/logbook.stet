// Writes what `listen --log` prints.
import ./listening { HeardEvening }

// Has a line for each telling and each unbroken lost stretch, and then the totals.
pub fn text(heard: HeardEvening) -> Text {
  var log = "", logged_slots = 0, logged_stories = 0
  for telling in heard.taken {
    log.add(lost_line(logged_slots, telling.start))
    number = telling.story + 1
    size = counted(heard.stories.key_at(telling.story).size, "byte", "bytes")
    again = if number <= logged_stories { ", again" } else { "" }
    log.add(
      "{span(telling.start, telling.end)} story {number}, {size}, dimmer {telling.dimmer}{again}\n"
    )
    (logged_slots, logged_stories) = (telling.end, max(logged_stories, number))
  }

  log.add(lost_line(logged_slots, heard.slots))
  stories = counted(heard.stories.size, "story", "stories")
  log.add("{stories}, {counted(heard.taken.size, "telling", "tellings")}, {losses(heard)}\n")
  log
}

pub fn losses(heard: HeardEvening) -> Text { "{counted(heard.lost_slots(), "slot", "slots")} lost" }

fn lost_line(start: Int, end: Int) -> Text {
  if start == end { "" } else { "{span(start, end)} lost\n" }
}

fn span(start: Int, end: Int) -> Text { "{start}-{end - 1}" }

// Unlike `with_noun`, this puts no commas in the number.
fn counted(count: Int, singular: Str, plural: Str) -> Text {
  "{count} {if count == 1 { singular } else { plural }}"
}
