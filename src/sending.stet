// Turns a story into a recording as it's read, so that neither has to be held in memory.
import cores
import io
import ./dimmer { Dimmer, bits_per_block }
import ./frame { Wrapper }
import ./lamp
import ./recording
import ./storybook { Storybook }

// This makes 256 KB of light, which stays in a core's cache until it's written.
const groups_per_piece = 4096

pub data WriteFailed { error: io.Error }

// Gives out a story's frame in pieces of one size, apart from the last.
unique type Pieces { story: Storybook, wrapper: Wrapper?, piece_size: Size }

fn Pieces.next(edit self) -> List<u8>? {
  if @story.unread == 0 { return (try @wrapper.take()).finish() }
  edit wrapper = try @wrapper
  @story.with_next(@piece_size - wrapper.held_bytes(), part => wrapper.add(part))
}

pub fn print_light(take story: Storybook, dimmer: Dimmer) {
  width = bits_per_block(dimmer)
  wrapper = Wrapper.new(story.size, width)
  piece_size = groups_per_piece * width
  is_short = story.size <= piece_size
  var pieces = Pieces { story, wrapper, piece_size }
  if is_short or recording.is_quick(dimmer) {
    var light = List<u8>()
    while pieces.next() is some(piece) {
      lamp.blink(piece, dimmer, edit light)
      print(light)
    }
  } else {
    _ = cores.fold_stream(
      pieces,
      Pieces.next,
      :in_order,
      (),
      piece => {
        var light = List<u8>()
        lamp.blink(piece, dimmer, edit light)
        light
      },
      (edit _, take light) => print(light),
    )
  }
}

fn print(bytes: [u8]) {
  io.write_stdout(bytes) catch error { fail WriteFailed { error } }
}
