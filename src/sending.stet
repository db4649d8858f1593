// Sends an evening. A long story is turned into a recording as it's read, so that neither has to be
// held in memory.
import cores
import io
import ./batches { Batch, Recording }
import ./binomials { block_slots }
import ./crews
import ./dimmer { Dimmer, Width, bits_per_block }
import ./frame { Wrapper, frame_of }
import ./kept_story { KeptStory }
import ./lamp
import ./output { print }
import ./recording { block_bytes, blocks_in, carries, is_recording, is_steady }
import ./round { Round }
import ./story_reader { StoryReader }
import ./timer { Countdown, Timer }

// This makes 512 KB of light, which stays in a core's cache until it's written.
const groups_per_piece = 8192

// Gives out a story's frame in pieces of one size, apart from the last.
unique type Pieces {
  story: StoryReader,
  wrapper: Wrapper?,
  width: Width,
  given: ProofOnly<List<u8>> = proof_only([]),
}
  claim @story.used.size + (@wrapper?.missing else 0) == @story.size
  claim if @wrapper is some(wrapper) {
    wrapper.width == @width and wrapper.story == @story.used and wrapper.given == @given
  } else {
    @story.unread == 0 and @given == frame_of(@story.used, @width)
  }

fn Pieces.next(edit self) -> List<u8>? {
  claim @width == old @width and @story.size == old @story.size
  claim if succeeds {
    if result is some(piece) {
      @given == old @given + piece
    } else {
      @given == old @given and @wrapper is none
    }
  }

  if @story.unread == 0 {
    last_piece = (try @wrapper.take()).finish()
    @given = proof_only(@given + last_piece)
    return last_piece
  }

  edit wrapper = @wrapper else panic("the wrapper is kept until the story has been read")
  piece_size = groups_per_piece * @width
  piece = @story.with_next(piece_size - wrapper.held_bytes(), part => wrapper.add(part))
  @given = proof_only(@given + piece)
  piece
}

// The timer leaves no time for the evening's first telling, which has this many slots.
pub data TimerTooShort { needed: Int }

// Tells the stories in order, and the whole round `times` times, or until the next telling can't
// end before the timer does. Each is none if there's no such limit.
pub fn print_evening(take round: Round, times: Int?, timer: Timer?, dimmer: Dimmer) {
  require not round.turns.is_empty()
  require if times is some(rounds) { rounds >= 1 }

  // Every block of the evening has exactly the chosen number of lit slots, even if it's cut short.
  claim before print(light) { light.size % block_bytes == 0 and is_steady(light, dimmer) }
  claim never uses Stdout except [print]

  // It prints nothing but whole tellings, and an evening that succeeds has at least one.
  claim never uses print except [tell, Batch.flush]
  claim if succeeds { tell.calls.size >= 1 }

  // No telling is left waiting in the batch.
  claim Batch.new.calls.size <= 1
  claim if succeeds {
    after tell returned _ { Batch.flush returned _ }
  }

  // The evening's one countdown has had time for each of them, and the first that it has no time
  // for ends the evening.
  claim Countdown.new.calls.size <= 1
  claim before Countdown.new(set) { set == timer }
  claim before Countdown.spend(_, _) { Countdown.spend.calls.size == tell.calls.size }
  claim before Countdown.spend(_, blocks) {
    last Prepared.size returned size and blocks == blocks_in(size, dimmer)
  }

  claim before tell(story, batch, _) {
    Countdown.spend.calls.size == tell.calls.size + 1
      and last Countdown.spend(_, blocks) returned true
      and blocks == blocks_in(story.size(), dimmer)
      and batch.dimmer == dimmer
  }

  claim if fails TimerTooShort { .. } { Countdown.spend returned false and tell.calls.size == 0 }

  // There's a telling for each story in each round, unless the time is up first.
  claim if succeeds and times is some(rounds) { tell.calls.size <= rounds * (old round).turns.size }

  claim if succeeds {
    Countdown.spend returned false
      or (times is some(rounds) and tell.calls.size == rounds * (old round).turns.size)
  }

  // This is chosen once, since `cores.count` goes down when a telling limits the cores.
  crew = crew_size(dimmer)
  turns = take round.turns
  var stories = prepare(take round.stories, dimmer), batch = Batch.new(dimmer)
  var countdown = Countdown.new(timer), rounds_told = 0
  while times != rounds_told {
    invariant tell.calls.size == rounds_told * turns.size
    invariant Countdown.spend.calls.size == tell.calls.size

    for turn, position in turns {
      edit story = stories[position]
      blocks = recording.blocks_for(story.size(), dimmer)
      if not countdown.spend(blocks) {
        if rounds_told == 0 and turn == 0 { fail TimerTooShort { needed: blocks * block_slots } }
        return batch.flush()
      }

      tell(edit story, edit batch, crew)
    }

    rounds_told += 1
  }

  batch.flush()
}

unique type Prepared = recorded(Recording) | streamed(KeptStory)

fn Prepared.size(self) -> Size {
  match self {
    :recorded(recorded) => recorded.story_size
    :streamed(story) => story.size
  }
}

// At a dim setting, a recording is ten times its story's size. This is how much more memory the
// recordings may take than the stories that they replace.
const room_for_recordings = 16 * 1024 * 1024

// Records the short stories, while there's room.
fn prepare(take stories: List<KeptStory>, dimmer: Dimmer) -> List<Prepared> {
  var prepared = List<Prepared>(), room = room_for_recordings
  for story in take stories {
    growth = recording.blocks_for(story.size, dimmer) * block_bytes - story.size
    if story.size <= story_reader.max_short_story and growth <= room {
      room -= growth
      var short = story, reader = short.take_out()
      prepared.push(:recorded(reader.with_next(reader.size, whole => Recording.of(whole, dimmer))))
    } else {
      prepared.push(:streamed(story))
    }
  }

  prepared
}

// Sends one telling, after those that are in the batch.
fn tell(edit story: Prepared, edit batch: Batch, crew: Int) {
  claim batch.dimmer == old batch.dimmer
  claim before print(light) {
    light.size % block_bytes == 0 and is_steady(light, old batch.dimmer)
  }

  claim never uses Stdout except [print]

  // It sends the story once, in one of these two ways.
  claim never uses print except [Batch.add, Batch.flush, print_light]
  claim Batch.add.calls.size + print_light.calls.size <= 1
  claim if succeeds { Batch.add returned _ or print_light returned _ }
  claim before Batch.add(_, telling) { telling.story_size == (old story).size() }
  claim before print_light(reader, setting, _) {
    reader.size == (old story).size() and setting == old batch.dimmer and Batch.flush returned _
  }

  match edit story {
    :recorded(recorded) => batch.add(recorded)
    :streamed(long) => {
      batch.flush()
      told = print_light(long.take_out(), batch.dimmer, crew)
      long.put_back(told)
    }
  }
}

fn print_light(take story: StoryReader, dimmer: Dimmer, crew: Int) -> StoryReader {
  proved require story.used.is_empty()

  // Every block that's sent has exactly the chosen number of lit slots, even if a read then fails.
  claim before print(light) { light.size % block_bytes == 0 and is_steady(light, dimmer) }
  claim never uses Stdout except [print]

  // It sends one recording, by one of these.
  claim never uses print except [print_alone, print_with_crew]
  claim print_alone.calls.size + print_with_crew.calls.size <= 1
  claim if succeeds {
    print_alone(dimmer: dimmer) returned _ or print_with_crew(dimmer: dimmer) returned _
  }

  claim before print_alone(pieces, _) { pieces.story.size == (old story).size }
  claim before print_with_crew(pieces, _, _) { pieces.story.size == (old story).size }

  width = bits_per_block(dimmer)
  wrapper = Wrapper.new(story.size, width)
  is_short = story.size <= groups_per_piece * width
  pieces = Pieces { story, wrapper, width }
  if is_short or crew == 1 { return print_alone(pieces, dimmer) }
  (_, finished) = print_with_crew(pieces, dimmer, crew)
  take finished.story
}

fn print_alone(take pieces: Pieces, dimmer: Dimmer) -> StoryReader {
  proved require pieces.given.is_empty(), pieces.width == bits_per_block(dimmer)

  // What it has printed is the recording of the whole story.
  claim if succeeds {
    io.printed() is some(light) and is_recording(light, result.used, dimmer) and result.unread == 0
  }

  claim if succeeds { result.used.size == (old pieces).story.size }

  // It prints no more than that, even if it then fails.
  claim before print(light) {
    io.printed() is some(sent)
      and sent.size + light.size <= blocks_in((old pieces).story.size, dimmer) * block_bytes
  }

  var light = List<u8>()
  spec var sent: [u8] = []
  loop {
    invariant io.printed() == sent and carries(sent, dimmer, pieces.given)

    spec given = pieces.given
    piece = pieces.next() else break
    lamp.blink(piece, dimmer, edit light)
    proof recording.light_joins(sent, given, light, piece, dimmer)
    print(light)
    spec sent = sent + light
  }

  take pieces.story
}

fn print_with_crew(take pieces: Pieces, dimmer: Dimmer, crew: Int) -> (Printer, Pieces) {
  proved require pieces.given.is_empty(), pieces.width == bits_per_block(dimmer)

  // A proof can't ask what several cores have printed, so the Printer keeps a record of that.
  claim if succeeds {
    result.0.dimmer == dimmer and result.1.width == bits_per_block(dimmer)
  }

  claim if succeeds { result.0.bytes == result.1.given }
  claim if succeeds { result.1.wrapper is none }
  claim if succeeds { result.1.story.used.size == (old pieces).story.size }
  claim if succeeds {
    is_recording(result.0.light, result.1.story.used, dimmer) and result.1.story.unread == 0
  }

  claim never uses print except [Printer.add]

  cores.at_most(crew)
  blocks_left = recording.blocks_for(pieces.story.size, dimmer)
  cores.fold_stream(
    pieces,
    Pieces.next,
    :in_order,
    Printer { dimmer, blocks_left },
    piece => Blinked.of(piece, dimmer),
    (edit so_far, take blinked) => so_far.add(blinked, dimmer),
  )
}

// The light of one piece of the frame.
type Blinked { dimmer: Dimmer, light: List<u8>, bytes: ProofOnly<List<u8>> }
  claim carries(@light, @dimmer, @bytes)
  claim @light.size % block_bytes == 0 and is_steady(@light, @dimmer)

fn Blinked.of(piece: [u8], dimmer: Dimmer) -> Blinked {
  claim result.dimmer == dimmer and result.bytes == piece

  var light = List<u8>()
  lamp.blink(piece, dimmer, edit light)
  Blinked { dimmer, light, bytes: proof_only(piece) }
}

type Printer {
  dimmer: Dimmer,
  blocks_left: Int,                             // of those that the timer has allowed for
  light: ProofOnly<List<u8>> = proof_only([]),  // all that it has printed
  bytes: ProofOnly<List<u8>> = proof_only([]),  // the start of the frame, which that carries
}
  claim carries(@light, @dimmer, @bytes)

fn Printer.add(edit self, blinked: Blinked, dimmer: Dimmer) {
  require @dimmer == dimmer, blinked.dimmer == dimmer
  require blinked.light.size / block_bytes <= @blocks_left
  claim before print(light) { light.size <= old @blocks_left * block_bytes }
  claim before print(light) { light.size % block_bytes == 0 and is_steady(light, dimmer) }
  claim if succeeds { io.printed() is some(light) and @light == old @light + light }
  claim if succeeds { @bytes == old @bytes + blinked.bytes }

  print(blinked.light)
  @blocks_left -= blinked.light.size / block_bytes
  proof recording.light_joins(@light, @bytes, blinked.light, blinked.bytes, dimmer)
  (@light, @bytes) = (proof_only(@light + blinked.light), proof_only(@bytes + blinked.bytes))
}

fn crew_size(dimmer: Dimmer) -> Int {
  // This only decides the speed, so an output that can't be looked at counts as a file.
  output = io.stat("/dev/stdout") catch _ { none }
  if output?.kind is some(:pipe | :socket) {
    crews.for_pipe(dimmer, cores.count())
  } else {
    crews.for_writing_file(dimmer, cores.count())
  }
}
