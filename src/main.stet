// The command line. Every command writes to standard output, and none changes a file.
import cli
import io
import system
import ./bear
import ./dimmer { Dimmer }
import ./inventing
import ./listening { HeardEvening }
import ./logbook
import ./output
import ./picture
import ./receiving
import ./round
import ./sending
import ./shrinking { noticing_shrinks }
import ./story_reader { Source, StoryReader }
import ./timer { Timer }
import ./trips

// A simulated nightlight that blinks stories to a teddy bear, while its glow holds steady.
type Command =
  | invent(Invent)    // make up bedtime stories
  | send(Send)        // be the lamp: turn stories into a recording of their light
  | receive(Receive)  // be the bear: turn a recording back into its story
  | listen(Listen)    // be the bear all evening: tell each story that had a whole telling
  | show(Show)        // draw a recording's blocks, slot by slot
  | report(Report)    // send a story at every setting, and show how much each carries

data Invent {
  bytes: Size = 1,  // go on until the stories come to at least N bytes
  seed: Int = 1,    // choose other stories
}

data Send {
  stories: List<cli.File>,  // the stories, or else standard input
  dimmer: Dimmer = 32,      // light N of the 64 slots in each block
  times: Positive?,         // blink the whole round N times, by default 1 if there's no timer
  timer: Timer?,            // stop within N slots, at a million slots a second
}

// This is none if the lamp goes round until the time is up.
fn Send.rounds(self) -> Positive? {
  claim if @times is not none { result == @times }
  claim if @times is none {
    if @timer is none { result == 1 } else { result is none }
  }

  if @times is none and @timer is none { 1 } else { @times }
}

type Positive = Int where it >= 1

data Receive {
  light: cli.File?,  // the recording, or else standard input
}

data Listen {
  light: cli.File?,  // the light, or else standard input
  story: Positive?,  // tell only story N
  log: Bool,         // list the tellings and the lost slots, in place of the stories
} where story is none or not log, "--story and --log can't be used together"

data Show {
  light: cli.File?,   // the recording, or else standard input
  from: Size = 0,     // start at block N
  blocks: Size = 16,  // draw at most N blocks
}

data Report {
  story: cli.File?,  // the story, or else standard input
}

Command is cli.Cli
Invent is cli.Cli

Send is cli.Cli {
  stories as "STORY", dimmer as "-d --dimmer", timer as "--timer N"
}

Receive is cli.Cli { light as "LIGHT" }
Listen is cli.Cli { light as "LIGHT" }
Show is cli.Cli { light as "LIGHT", blocks as "-n --blocks" }
Report is cli.Cli { story as "STORY" }

// The failures that the commands find themselves. `main` also reports those of other modules.
type Failure = refused(reason: Text) | story_lost | binary_to_terminal

fn invent(options: Invent) {
  output.print_buffered(add => inventing.invent(options.bytes, options.seed, add))
}

fn send(options: Send) {
  claim before sending.print_evening(_, times, timer, dimmer) {
    times == options.rounds() and timer == options.timer and dimmer == options.dimmer
  }

  claim never uses Stdout except [sending.print_evening]
  claim sending.print_evening.calls.size <= 1
  claim if succeeds { sending.print_evening returned _ }

  if Terminal.is_terminal(:output) { fail Failure.binary_to_terminal }
  stories = round.open_round(options.stories.map(file => file.path()))
  sending.print_evening(stories, options.rounds(), options.timer, options.dimmer)
}

fn receive(options: Receive) {
  // No part of a refused story is told: the story to tell is the one that the verdict was about.
  claim before receiving.Hearing.retell(told) {
    any bear.Bear.finish(judged) returned _ {
      judged.light == told.bear.light and judged.story == told.bear.story
    }
  }

  claim never uses Stdout except [receiving.Hearing.retell]
  claim if succeeds {
    receiving.Hearing.retell returned _ and receiving.Hearing.retell.calls.size == 1
  }

  hearing = receiving.hear(options.light?.path())
  _ = hearing.bear.finish() catch refusal { fail Failure.refused("{refusal}") }
  hearing.retell()
}

fn listen(options: Listen) {
  // It prints what the bear made of the light, once, and in the way that was asked for.
  claim before print_heard(heard, asked) {
    identical(asked, options) and last listening.listen returned made and identical(made, heard)
  }

  claim never uses Stdout except [print_heard]
  claim print_heard.calls.size <= 1
  claim if succeeds { print_heard returned _ }

  light = noticing_shrinks(() => io.reader_or_stdin(options.light?.path()).read_all())
  heard = listening.listen(light)
  if heard.lost_slots() > 0 {
    Log.line("nightlight: {system.unquoted_line(logbook.losses(heard))}")
  }

  print_heard(heard, options)
}

fn print_heard(heard: HeardEvening, options: Listen) {
  spec stories = heard.stories.keys()
  claim if succeeds { stories.size >= (options.story else 1) }
  claim if succeeds and not options.log {
    io.printed()
      == if options.story is some(number) {
        stories[number - 1]
      } else {
        stories.flat_map(story => story)
      }
  }

  // It's refused only if there's no such story, and then it tells none.
  claim if fails Failure.refused(_) {
    stories.size < (options.story else 1) and (options.log or output.print never called)
  }

  if options.log { output.print(logbook.text(heard)) }
  if heard.stories.is_empty() { fail Failure.refused("the light has no whole telling") }
  if options.story is some(number) {
    if number > heard.stories.size { fail Failure.refused("the light has no story {number}") }
    output.print(heard.stories.key_at(number - 1))
  } else if not options.log {
    print_stories(heard.stories)
  }
}

fn print_stories(told: Set<List<u8>>) {
  claim if succeeds { io.printed() == told.keys().flat_map(story => story) }

  for i in 0..told.size { output.print(told.key_at(i)) }
}

fn show(options: Show) {
  input = io.reader_or_stdin(options.light?.path())
  blocks = picture.read_blocks(input) catch picture.PartialBlock(_) {
    fail Failure.refused("{bear.Refusal.partial_block}")
  }

  output.print_buffered(add => picture.draw(blocks, options.from, options.blocks, add))
}

fn make_trips(file: cli.File?) -> (Size, List<trips.Trip>) {
  claim if succeeds {
    result.1.size == 63 and every trip in result.1 { trip.outcome is :arrived }
  }

  var story = StoryReader.new(Source.open(file?.path(), :any_one_story))
  var under_way = trips.Trips.new(story.size)
  while story.unread > 0 {
    // The story that makes the trips is the one that's read.
    invariant under_way.story == story.used

    story.with_next(trips.part_bytes, part => under_way.carry(part))
  }

  (story.size, under_way.finish())
}

fn report(options: Report) {
  (story_size, made) = make_trips(options.story)
  output.print_buffered(add => add(trips.report(story_size, made)))
  if not made.all(trip => trip.has_arrived()) { fail Failure.story_lost }
}

fn run(command: Command) {
  match command {
    :invent(options) => invent(options)
    :send(options) => send(options)
    :receive(options) => receive(options)
    :listen(options) => listen(options)
    :show(options) => show(options)
    :report(options) => report(options)
  }
}

fn report_error(exit_code: u8, message: Str) -> u8 {
  io.report(exit_code, "nightlight: {system.unquoted_line(message)}")
}

fn main() -> u8 {
  command = cli.read<Command>("nightlight") catch e { return cli.report(e) }
  run(command) catch failure {
    return match failure {
      Failure(:refused(reason)) => report_error(1, "refused: {reason}")
      Failure(:story_lost) => report_error(1, "the story didn't arrive at every setting")
      Failure(:binary_to_terminal) =>
        report_error(2, "a recording isn't text: save it, or pipe it to show")
      sending.TimerTooShort(short) =>
        report_error(2, "--timer is too short: the first telling needs {short.needed} slots")
      io.Error(unreadable) => report_error(2, "{unreadable}")
      output.WriteFailed(:incomplete(error)) => report_error(3, "the output is incomplete: {error}")
      output.WriteFailed(:reader_gone) => 141
    }
  }

  0
}
