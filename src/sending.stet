// Turns a story into a recording as it's read, so that neither has to be held in memory.
import cores
import io
import ./crews
import ./dimmer { Dimmer, bits_per_block }
import ./frame { Wrapper }
import ./lamp
import ./output { print }
import ./storybook { Storybook }

// This makes 512 KB of light, which stays in a core's cache until it's written.
const groups_per_piece = 8192

// Gives out a story's frame in pieces of one size, apart from the last.
unique type Pieces { story: Storybook, wrapper: Wrapper?, piece_size: Size }

fn Pieces.next(edit self) -> List<u8>? {
  if @story.unread == 0 { return (try @wrapper.take()).finish() }
  edit wrapper = try @wrapper
  @story.with_next(@piece_size - wrapper.held_bytes(), part => wrapper.add(part))
}

pub fn print_light(take story: Storybook, dimmer: Dimmer) {
  width = bits_per_block(dimmer)
  wrapper = Wrapper.new(story.size, width)
  piece_size = groups_per_piece * width
  crew = if story.size <= piece_size { 1 } else { crew_size(dimmer) }
  var pieces = Pieces { story, wrapper, piece_size }
  if crew == 1 {
    var light = List<u8>()
    while pieces.next() is some(piece) {
      lamp.blink(piece, dimmer, edit light)
      print(light)
    }
  } else {
    cores.at_most(crew)
    _ = cores.fold_stream(
      pieces,
      Pieces.next,
      :in_order,
      (),
      piece => {
        var light = List<u8>()
        lamp.blink(piece, dimmer, edit light)
        light
      },
      (edit _, take light) => print(light),
    )
  }
}

fn crew_size(dimmer: Dimmer) -> Int {
  // This only decides the speed, so an output that can't be looked at counts as a file.
  output = io.stat("/dev/stdout") catch _ { none }
  if output?.kind is some(:pipe | :socket) {
    crews.for_pipe(dimmer, cores.count())
  } else {
    crews.for_writing_file(dimmer, cores.count())
  }
}
