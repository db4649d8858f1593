// Turns each story into a recording as it's read, so that neither has to be held in memory.
import cores
import io
import ./binomials { block_slots }
import ./crews
import ./dimmer { Dimmer, Width, bits_per_block }
import ./frame { Wrapper, frame_of }
import ./lamp
import ./output { print }
import ./packing { group_size }
import ./recording { Blocks, block_bytes, carries, is_recording, is_steady }
import ./storybook { Story, Storybook }
import ./timer { Timer }

// This makes 512 KB of light, which stays in a core's cache until it's written.
const groups_per_piece = 8192

// Gives out a story's frame in pieces of one size, apart from the last. It stops reading the
// story once it has given out the bytes that are wanted.
unique type Pieces {
  story: Storybook,
  wrapper: Wrapper?,
  width: Width,
  wanted: Int,
  given_size: Int = 0,
  given: ProofOnly<List<u8>> = proof_only([]),
}
  claim if @wrapper is some(wrapper) {
    wrapper.width == @width and wrapper.story == @story.used and wrapper.given == @given
  } else {
    @story.unread == 0 and @given == frame_of(@story.used, @width)
  }

fn Pieces.next(edit self) -> List<u8>? {
  claim @width == old @width
  claim if succeeds {
    if result is some(piece) {
      @given == old @given + piece
    } else {
      @given == old @given and @wrapper is none
    }
  }

  if @given_size >= @wanted {
    @story.check_so_far()
    return none
  }

  if @story.unread == 0 {
    last_piece = (try @wrapper.take()).finish()
    @given = proof_only(@given + last_piece)
    @given_size += last_piece.size
    return last_piece
  }

  edit wrapper = @wrapper else panic("the wrapper is kept until the story has been read")
  piece_size = groups_per_piece * @width
  piece = @story.with_next(piece_size - wrapper.held_bytes(), part => wrapper.add(part))
  @given = proof_only(@given + piece)
  @given_size += piece.size
  piece
}

// Tells the stories in order, and the whole round `times` times, or until the timer runs out. Each
// is none if there's no such limit.
pub fn print_evening(take stories: List<Story>, times: Int?, timer: Timer?, dimmer: Dimmer) {
  require not stories.is_empty()
  require if times is some(rounds) { rounds >= 0 }

  // Every block of the evening has exactly the chosen number of lit slots, even if it's cut short.
  claim before print(light) { light.size % block_bytes == 0 and is_steady(light, dimmer) }
  claim never uses Stdout except [print]

  // It prints nothing but recordings, and with no timer, one for each story in each round.
  claim never uses print except [print_light]
  claim if succeeds and timer is none {
    times is some(rounds) and print_light.calls.size == rounds * (old stories).size
  }

  // This is chosen once, since `cores.count` goes down when a telling limits the cores.
  crew = crew_size(dimmer)

  // Part of a block wouldn't have the chosen number of lit slots, so only whole ones are sent.
  var blocks_left = timer.map(set => set.slots / block_slots), round = 0
  while times != round {
    invariant stories.size == (old stories).size and print_light.calls.size == round * stories.size

    for edit story in stories {
      if blocks_left == 0 { return }
      book = story.take_out()
      var blocks = recording.blocks_for(book.size, dimmer)
      if edit blocks_left is some(left) {
        blocks = min(blocks, left)
        left -= blocks
      }

      story.put_back(print_light(book, blocks, dimmer, crew))
    }

    round += 1
  }
}

// Prints the first `blocks` blocks of the story's recording.
fn print_light(take story: Storybook, blocks: Blocks, dimmer: Dimmer, crew: Int) -> Storybook {
  proved require story.used.is_empty()

  // Every block that's sent has exactly the chosen number of lit slots, even if a read then fails.
  claim before print(light) { light.size % block_bytes == 0 and is_steady(light, dimmer) }
  claim never uses Stdout except [print]

  // It sends one recording, by one of these.
  claim never uses print except [print_alone, print_with_crew]
  claim print_alone.calls.size + print_with_crew.calls.size <= 1
  claim if succeeds {
    print_alone(dimmer: dimmer) returned _ or print_with_crew(dimmer: dimmer) returned _
  }

  width = bits_per_block(dimmer)
  wrapper = Wrapper.new(story.size, width)
  wanted = blocks.ceil_div(group_size) * width
  is_short = story.size <= groups_per_piece * width
  pieces = Pieces { story, wrapper, width, wanted }
  if is_short or crew == 1 { return print_alone(pieces, blocks, dimmer) }
  (_, finished) = print_with_crew(pieces, blocks, dimmer, crew)
  take finished.story
}

fn print_alone(take pieces: Pieces, blocks: Blocks, dimmer: Dimmer) -> Storybook {
  proved require pieces.given.is_empty(), pieces.width == bits_per_block(dimmer)

  // If there's time, what it has printed is the recording of the whole story.
  claim if succeeds and blocks == recording.blocks_for((old pieces).story.size, dimmer) {
    io.printed() is some(light) and is_recording(light, result.used, dimmer) and result.unread == 0
  }

  var light = List<u8>(), blocks_left: Blocks = blocks
  spec var sent: [u8] = []
  loop {
    invariant io.printed() == sent and carries(sent, dimmer, pieces.given)

    spec given = pieces.given
    piece = pieces.next() else break
    lamp.blink(piece, dimmer, edit light)
    proof recording.light_joins(sent, given, light, piece, dimmer)
    print_blocks(light, edit blocks_left)
    spec sent = sent + light
  }

  take pieces.story
}

fn print_with_crew(
  take pieces: Pieces,
  blocks: Blocks,
  dimmer: Dimmer,
  crew: Int,
) -> (Printer, Pieces) {
  proved require pieces.given.is_empty(), pieces.width == bits_per_block(dimmer)

  // A proof can't ask what several cores have printed, so the Printer keeps a record of that.
  claim if succeeds {
    result.0.dimmer == dimmer and result.1.width == bits_per_block(dimmer)
  }

  claim if succeeds { result.0.bytes == result.1.given }
  claim if succeeds and blocks == recording.blocks_for((old pieces).story.size, dimmer) {
    is_recording(result.0.light, result.1.story.used, dimmer) and result.1.story.unread == 0
  }

  claim never uses print except [Printer.add]

  cores.at_most(crew)
  cores.fold_stream(
    pieces,
    Pieces.next,
    :in_order,
    Printer { dimmer, blocks_left: blocks },
    piece => Blinked.of(piece, dimmer),
    (edit so_far, take blinked) => so_far.add(blinked, dimmer),
  )
}

// The light of one piece of the frame.
type Blinked { dimmer: Dimmer, light: List<u8>, bytes: ProofOnly<List<u8>> }
  claim carries(@light, @dimmer, @bytes)
  claim @light.size % block_bytes == 0 and is_steady(@light, @dimmer)

fn Blinked.of(piece: [u8], dimmer: Dimmer) -> Blinked {
  claim result.dimmer == dimmer and result.bytes == piece

  var light = List<u8>()
  lamp.blink(piece, dimmer, edit light)
  Blinked { dimmer, light, bytes: proof_only(piece) }
}

type Printer {
  dimmer: Dimmer,
  blocks_left: Blocks,
  light: ProofOnly<List<u8>> = proof_only([]),  // all that it has printed
  bytes: ProofOnly<List<u8>> = proof_only([]),  // the start of the frame, which that carries
}
  claim carries(@light, @dimmer, @bytes)

fn Printer.add(edit self, blinked: Blinked, dimmer: Dimmer) {
  require @dimmer == dimmer, blinked.dimmer == dimmer
  claim before print(light) { light.size % block_bytes == 0 and is_steady(light, dimmer) }
  claim if succeeds { io.printed() is some(light) and @light == old @light + light }
  claim if succeeds { @bytes == old @bytes + blinked.bytes }

  print_blocks(blinked.light, edit @blocks_left)
  proof recording.light_joins(@light, @bytes, blinked.light, blinked.bytes, dimmer)
  (@light, @bytes) = (proof_only(@light + blinked.light), proof_only(@bytes + blinked.bytes))
}

// Prints as much of the light as there are blocks left for.
fn print_blocks(light: [u8], edit blocks_left: Blocks) {
  count = min(light.size / block_bytes, blocks_left)
  print(light[..count * block_bytes])
  blocks_left -= count
}

fn crew_size(dimmer: Dimmer) -> Int {
  // This only decides the speed, so an output that can't be looked at counts as a file.
  output = io.stat("/dev/stdout") catch _ { none }
  if output?.kind is some(:pipe | :socket) {
    crews.for_pipe(dimmer, cores.count())
  } else {
    crews.for_writing_file(dimmer, cores.count())
  }
}
