// Turns each story into a recording as it's read, so that neither has to be held in memory.
part proofs/sending

import cores
import io
import ./crews
import ./dimmer { Dimmer, Width, bits_per_block }
import ./frame { Wrapper, frame_of }
import ./lamp
import ./output { print }
import ./packing { group_size }
import ./recording {
  Blocks, block_bytes, blocks_in, carries, is_recording, is_steady, starts_recording,
}
import ./storybook { Story, Storybook }
import ./timer { Countdown, Timer }

// This makes 512 KB of light, which stays in a core's cache until it's written.
const groups_per_piece = 8192

// Gives out a story's frame in pieces of one size, apart from the last. It stops reading the
// story once it has given out the bytes that are wanted.
unique type Pieces {
  story: Storybook,
  wrapper: Wrapper?,
  width: Width,
  wanted: Int,
  given_size: Int = 0,
  given: ProofOnly<List<u8>> = proof_only([]),
}
  claim @given_size == @given.size
  claim @story.used.size + (@wrapper?.missing else 0) == @story.size
  claim if @wrapper is some(wrapper) {
    wrapper.width == @width and wrapper.story == @story.used and wrapper.given == @given
  } else {
    @story.unread == 0 and @given == frame_of(@story.used, @width)
  }

spec fn Pieces.are_for(self, blocks: Blocks, dimmer: Dimmer) -> Bool {
  @width == bits_per_block(dimmer)
    and @wanted == blocks.ceil_div(group_size) * @width
    and blocks <= blocks_in(@story.size, dimmer)
}

spec fn Pieces.have_ended(self) -> Bool { @given_size >= @wanted or @wrapper is none }

fn Pieces.next(edit self) -> List<u8>? {
  claim @width == old @width and @wanted == old @wanted and @story.size == old @story.size
  claim if succeeds {
    if result is some(piece) {
      @given == old @given + piece
    } else {
      @given == old @given and @have_ended()
    }
  }

  if @given_size >= @wanted {
    @story.check_so_far()
    return none
  }

  if @story.unread == 0 {
    last_piece = (try @wrapper.take()).finish()
    @given = proof_only(@given + last_piece)
    @given_size += last_piece.size
    return last_piece
  }

  edit wrapper = @wrapper else panic("the wrapper is kept until the story has been read")
  piece_size = groups_per_piece * @width
  piece = @story.with_next(piece_size - wrapper.held_bytes(), part => wrapper.add(part))
  @given = proof_only(@given + piece)
  @given_size += piece.size
  piece
}

// Whether a story has the book's size, and starts with all that has been read of it.
spec fn could_be(book: Storybook, story: [u8]) -> Bool {
  story.size == book.size and book.used.is_prefix_of(story)
}

// Whether the light is the first `blocks` blocks of the book's recording, whatever the unread part
// of the book holds.
spec fn tells(light: [u8], book: Storybook, blocks: Int, dimmer: Dimmer) -> Bool {
  light.size == blocks * block_bytes
    and book.used.size <= book.size
    and (every story: [u8] {
      if could_be(book, story) { starts_recording(light, story, dimmer) }
    })
    and (blocks < blocks_in(book.size, dimmer)
      or (is_recording(light, book.used, dimmer) and book.unread == 0))
}

// Tells the stories in order, and the whole round `times` times, or until the timer runs out. Each
// is none if there's no such limit.
pub fn print_evening(take stories: List<Story>, times: Int?, timer: Timer?, dimmer: Dimmer) {
  require not stories.is_empty()
  require if times is some(rounds) { rounds >= 1 }

  // Every block of the evening has exactly the chosen number of lit slots, even if it's cut short.
  claim before print(light) { light.size % block_bytes == 0 and is_steady(light, dimmer) }
  claim never uses Stdout except [print]

  // It prints nothing but tellings. Each asks the evening's one countdown for all of its blocks,
  // and has just those that there's time for.
  claim never uses print except [print_light]
  claim Countdown.new.calls.size <= 1
  claim before Countdown.new(set) { set == timer }
  claim before Countdown.spend(_, _) { Countdown.spend.calls.size == print_light.calls.size }
  claim if succeeds { Countdown.spend.calls.size == print_light.calls.size }
  claim before print_light(book, blocks, setting, _) {
    Countdown.spend.calls.size == print_light.calls.size + 1
      and last Countdown.spend(_, wanted) returned allowed
      and wanted == blocks_in(book.size, dimmer)
      and blocks == allowed
      and setting == dimmer
  }

  // Every telling is whole, and an evening that succeeds has at least one.
  claim before print_light(book, blocks, _, _) { blocks == blocks_in(book.size, dimmer) }
  claim if succeeds { print_light.calls.size >= 1 }

  // There's a telling for each story in each round, unless the time is up first.
  claim if succeeds and times is some(rounds) {
    print_light.calls.size <= rounds * (old stories).size
  }

  claim if succeeds {
    Countdown.is_up returned true
      or (times is some(rounds) and print_light.calls.size == rounds * (old stories).size)
  }

  // This is chosen once, since `cores.count` goes down when a telling limits the cores.
  crew = crew_size(dimmer)
  var countdown = Countdown.new(timer), round = 0
  while times != round {
    invariant stories.size == (old stories).size and print_light.calls.size == round * stories.size
    invariant Countdown.spend.calls.size == print_light.calls.size

    for edit story in stories {
      if countdown.is_up() { return }
      book = story.take_out()
      blocks = countdown.spend(recording.blocks_for(book.size, dimmer))
      told = print_light(book, blocks, dimmer, crew)
      story.put_back(told)
    }

    round += 1
  }
}

// Prints the first `blocks` blocks of the story's recording.
fn print_light(take story: Storybook, blocks: Blocks, dimmer: Dimmer, crew: Int) -> Storybook {
  proved require story.used.is_empty(), blocks <= blocks_in(story.size, dimmer)

  // Every block that's sent has exactly the chosen number of lit slots, even if a read then fails.
  claim before print(light) { light.size % block_bytes == 0 and is_steady(light, dimmer) }
  claim never uses Stdout except [print]

  // It sends those blocks once, by one of these.
  claim never uses print except [print_alone, print_with_crew]
  claim print_alone.calls.size + print_with_crew.calls.size <= 1
  claim if succeeds {
    print_alone(blocks: blocks, dimmer: dimmer) returned _
      or print_with_crew(blocks: blocks, dimmer: dimmer) returned _
  }

  width = bits_per_block(dimmer)
  wrapper = Wrapper.new(story.size, width)
  wanted = blocks.ceil_div(group_size) * width
  is_short = story.size <= groups_per_piece * width
  pieces = Pieces { story, wrapper, width, wanted }
  if is_short or crew == 1 { return print_alone(pieces, blocks, dimmer) }
  (_, finished) = print_with_crew(pieces, blocks, dimmer, crew)
  take finished.story
}

fn print_alone(take pieces: Pieces, blocks: Blocks, dimmer: Dimmer) -> Storybook {
  proved require pieces.given.is_empty(), pieces.are_for(blocks, dimmer)
  claim if succeeds {
    io.printed() is some(light) and tells(light, result, blocks, dimmer)
  }

  claim if succeeds { result.size == (old pieces).story.size }

  // It prints no more than that, even if it then fails.
  claim before print(light) {
    io.printed() is some(sent) and sent.size + light.size <= blocks * block_bytes
  }

  var light = List<u8>(), blocks_left: Blocks = blocks
  spec var made: [u8] = []
  loop {
    invariant carries(made, dimmer, pieces.given)
    invariant io.printed() == made.first_items(blocks * block_bytes)
    invariant blocks_left == max(blocks - made.size / block_bytes, 0)
    invariant made.size % block_bytes == 0

    spec given = pieces.given
    piece = pieces.next() else break
    lamp.blink(piece, dimmer, edit light)
    proof recording.light_joins(made, given, light, piece, dimmer)
    print_blocks(light, edit blocks_left)
    spec made = made + light
  }

  proof pieces_are_enough(pieces, made, blocks, dimmer)
  take pieces.story
}

fn print_with_crew(
  take pieces: Pieces,
  blocks: Blocks,
  dimmer: Dimmer,
  crew: Int,
) -> (Printer, Pieces) {
  proved require pieces.given.is_empty(), pieces.are_for(blocks, dimmer)

  // A proof can't ask what several cores have printed, so the Printer keeps a record of that.
  claim if succeeds {
    result.0.dimmer == dimmer and result.0.blocks == blocks and result.1.are_for(blocks, dimmer)
  }

  claim if succeeds { result.0.bytes == result.1.given }
  claim if succeeds { result.1.story.size == (old pieces).story.size }
  claim if succeeds { tells(result.0.light, result.1.story, blocks, dimmer) }

  claim never uses print except [Printer.add]

  cores.at_most(crew)
  finished = cores.fold_stream(
    pieces,
    Pieces.next,
    :in_order,
    Printer { dimmer, blocks: proof_only(blocks), blocks_left: blocks },
    piece => Blinked.of(piece, dimmer),
    (edit so_far, take blinked) => so_far.add(blinked, dimmer),
  )

  proof pieces_are_enough(finished.1, finished.0.made, blocks, dimmer)
  finished
}

// The light of one piece of the frame.
type Blinked { dimmer: Dimmer, light: List<u8>, bytes: ProofOnly<List<u8>> }
  claim carries(@light, @dimmer, @bytes)
  claim @light.size % block_bytes == 0 and is_steady(@light, @dimmer)

fn Blinked.of(piece: [u8], dimmer: Dimmer) -> Blinked {
  claim result.dimmer == dimmer and result.bytes == piece

  var light = List<u8>()
  lamp.blink(piece, dimmer, edit light)
  Blinked { dimmer, light, bytes: proof_only(piece) }
}

type Printer {
  dimmer: Dimmer,
  blocks_left: Blocks,
  blocks: ProofOnly<Blocks>,                    // how many it had left at first
  made: ProofOnly<List<u8>> = proof_only([]),   // all the light that it has been given
  light: ProofOnly<List<u8>> = proof_only([]),  // all that it has printed
  bytes: ProofOnly<List<u8>> = proof_only([]),  // the start of the frame, which `made` carries
}
  claim carries(@made, @dimmer, @bytes) and @made.size % block_bytes == 0
  claim @light == @made.first_items(@blocks * block_bytes)
  claim @blocks_left == max(@blocks - @made.size / block_bytes, 0)

fn Printer.add(edit self, blinked: Blinked, dimmer: Dimmer) {
  require @dimmer == dimmer, blinked.dimmer == dimmer
  claim before print(light) { light.size % block_bytes == 0 and is_steady(light, dimmer) }
  claim before print(light) { light.size <= old @blocks_left * block_bytes }
  claim if succeeds { io.printed() is some(light) and @light == old @light + light }
  claim if succeeds { @bytes == old @bytes + blinked.bytes }
  claim @blocks == old @blocks

  spec sent = blinked.light.first_items(@blocks_left * block_bytes)
  print_blocks(blinked.light, edit @blocks_left)
  proof recording.light_joins(@made, @bytes, blinked.light, blinked.bytes, dimmer)
  @made = proof_only(@made + blinked.light)
  (@light, @bytes) = (proof_only(@light + sent), proof_only(@bytes + blinked.bytes))
}

// Prints as much of the light as there are blocks left for.
fn print_blocks(light: [u8], edit blocks_left: Blocks) {
  proved require light.size % block_bytes == 0
  claim if succeeds {
    io.printed() == light.first_items(old blocks_left * block_bytes)
      and blocks_left == max(old blocks_left - light.size / block_bytes, 0)
  } else {
    blocks_left == old blocks_left
  }

  count = min(light.size / block_bytes, blocks_left)
  print(light[..count * block_bytes])
  blocks_left -= count
}

fn crew_size(dimmer: Dimmer) -> Int {
  // This only decides the speed, so an output that can't be looked at counts as a file.
  output = io.stat("/dev/stdout") catch _ { none }
  if output?.kind is some(:pipe | :socket) {
    crews.for_pipe(dimmer, cores.count())
  } else {
    crews.for_writing_file(dimmer, cores.count())
  }
}
