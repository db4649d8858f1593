// Prints one telling as its story is read, on one core or several, so that neither the story nor
// its light has to be held in memory.
import cores
import io
import ./crews
import ./dimmer { Dimmer, Width, bits_per_block }
import ./frame { Wrapper, frame_of }
import ./lamp
import ./output { print }
import ./recording { block_bytes, blocks_in, carries, is_recording, is_steady }
import ./story_reader { StoryReader }

// This makes 512 KB of light, which stays in a core's cache until it's written.
const groups_per_piece = 8192

// Gives out a story's frame in pieces of one size, apart from the last.
unique type Pieces {
  story: StoryReader,
  wrapper: Wrapper?,
  width: Width,
  given: ProofOnly<List<u8>> = proof_only([]),
}
  claim @story.used.size + (@wrapper?.missing else 0) == @story.size
  claim if @wrapper is some(wrapper) {
    wrapper.width == @width and wrapper.story == @story.used and wrapper.given == @given
  } else {
    @story.unread == 0 and @given == frame_of(@story.used, @width)
  }

fn Pieces.next(edit self) -> List<u8>? {
  claim @width == old @width and @story.size == old @story.size
  claim if succeeds {
    if result is some(piece) {
      @given == old @given + piece
    } else {
      @given == old @given and @wrapper is none
    }
  }

  if @story.unread == 0 {
    last_piece = (try @wrapper.take()).finish()
    @given = proof_only(@given + last_piece)
    return last_piece
  }

  edit wrapper = @wrapper else panic("the wrapper is kept until the story has been read")
  piece_size = groups_per_piece * @width
  piece = @story.with_next(piece_size - wrapper.held_bytes(), part => wrapper.add(part))
  @given = proof_only(@given + piece)
  piece
}

// Prints the story's recording, on at most `crew` cores, and gives its reader back.
pub fn stream_telling(take story: StoryReader, dimmer: Dimmer, crew: Int) -> StoryReader {
  proved require story.used.is_empty()

  // Every block that's sent has exactly the chosen number of lit slots, even if a read then fails.
  claim before print(light) { light.size % block_bytes == 0 and is_steady(light, dimmer) }
  claim never uses Stdout except [print]

  // It sends one recording, by one of these.
  claim never uses print except [print_alone, print_with_crew]
  claim print_alone.calls.size + print_with_crew.calls.size <= 1
  claim if succeeds {
    print_alone(dimmer: dimmer) returned _ or print_with_crew(dimmer: dimmer) returned _
  }

  claim before print_alone(pieces, _) { pieces.story.size == (old story).size }
  claim before print_with_crew(pieces, _, _) { pieces.story.size == (old story).size }

  width = bits_per_block(dimmer)
  wrapper = Wrapper.new(story.size, width)
  fits_in_a_piece = story.size <= groups_per_piece * width
  pieces = Pieces { story, wrapper, width }
  if fits_in_a_piece or crew == 1 { return print_alone(pieces, dimmer) }
  (_, finished) = print_with_crew(pieces, dimmer, crew)
  finished
}

// Whether the story has been read to its end, all `size` bytes, and the light is its recording.
spec fn is_whole_telling(light: [u8], story: StoryReader, size: Size, dimmer: Dimmer) -> Bool {
  story.unread == 0 and story.used.size == size and is_recording(light, story.used, dimmer)
}

fn print_alone(take pieces: Pieces, dimmer: Dimmer) -> StoryReader {
  proved require pieces.given.is_empty(), pieces.width == bits_per_block(dimmer)
  claim if succeeds {
    io.printed() is some(light) and is_whole_telling(light, result, (old pieces).story.size, dimmer)
  }

  // It prints no more than that, even if it then fails.
  claim before print(light) {
    io.printed() is some(sent)
      and sent.size + light.size <= blocks_in((old pieces).story.size, dimmer) * block_bytes
  }

  var light = List<u8>()
  spec var sent: [u8] = []
  loop {
    invariant io.printed() == sent and carries(sent, dimmer, pieces.given)

    spec given = pieces.given
    piece = pieces.next() else break
    lamp.blink(piece, dimmer, edit light)
    proof recording.light_joins(sent, given, light, piece, dimmer)
    print(light)
    spec sent = sent + light
  }

  take pieces.story
}

// A proof can't ask what several cores have printed, so the Printer keeps a record of that.
fn print_with_crew(take pieces: Pieces, dimmer: Dimmer, crew: Int) -> (Printer, StoryReader) {
  proved require pieces.given.is_empty(), pieces.width == bits_per_block(dimmer)
  claim if succeeds {
    is_whole_telling(result.0.light, result.1, (old pieces).story.size, dimmer)
  }

  claim never uses print except [Printer.add]

  cores.at_most(crew)
  blocks_left = recording.blocks_for(pieces.story.size, dimmer)
  (printer, finished) = cores.fold_stream(
    pieces,
    Pieces.next,
    :in_order,
    Printer { dimmer, blocks_left },
    piece => Blinked.of(piece, dimmer),
    (edit so_far, take blinked) => so_far.add(blinked, dimmer),
  )

  // The Printer has had the whole frame, at the setting that it was cut for.
  prove printer.dimmer == dimmer and finished.width == bits_per_block(dimmer)
  prove printer.bytes == finished.given and finished.wrapper is none
  (printer, take finished.story)
}

// The light of one piece of the frame.
type Blinked { dimmer: Dimmer, light: List<u8>, bytes: ProofOnly<List<u8>> }
  claim carries(@light, @dimmer, @bytes)
  claim @light.size % block_bytes == 0 and is_steady(@light, @dimmer)

fn Blinked.of(piece: [u8], dimmer: Dimmer) -> Blinked {
  claim result.dimmer == dimmer and result.bytes == piece

  var light = List<u8>()
  lamp.blink(piece, dimmer, edit light)
  Blinked { dimmer, light, bytes: proof_only(piece) }
}

type Printer {
  dimmer: Dimmer,
  blocks_left: Int,                             // of those that the timer has allowed for
  light: ProofOnly<List<u8>> = proof_only([]),  // all that it has printed
  bytes: ProofOnly<List<u8>> = proof_only([]),  // the start of the frame, which that carries
}
  claim carries(@light, @dimmer, @bytes)

fn Printer.add(edit self, blinked: Blinked, dimmer: Dimmer) {
  require @dimmer == dimmer, blinked.dimmer == dimmer
  require blinked.light.size / block_bytes <= @blocks_left
  claim before print(light) { light.size <= old @blocks_left * block_bytes }
  claim before print(light) { light.size % block_bytes == 0 and is_steady(light, dimmer) }
  claim if succeeds { io.printed() is some(light) and @light == old @light + light }
  claim if succeeds { @bytes == old @bytes + blinked.bytes }

  print(blinked.light)
  @blocks_left -= blinked.light.size / block_bytes
  proof recording.light_joins(@light, @bytes, blinked.light, blinked.bytes, dimmer)
  (@light, @bytes) = (proof_only(@light + blinked.light), proof_only(@bytes + blinked.bytes))
}

pub fn crew_size(dimmer: Dimmer) -> Int {
  // This only decides the speed, so an output that can't be looked at counts as a file.
  output = io.stat("/dev/stdout") catch _ { none }
  if output?.kind is some(:pipe | :socket) {
    crews.for_pipe(dimmer, cores.count())
  } else {
    crews.for_writing_file(dimmer, cores.count())
  }
}
