// Shows the bear a recording as it's read, so that only the story is held in memory.
import cores
import io
import system
import ./bear { Bear, Reading }
import ./crews
import ./recording

// This much light stays in a core's cache while it's decoded.
const piece_bytes = 256 * 1024

// Each core takes this much of a file at a time.
const stretch_bytes = 8 * piece_bytes

pub data Listener { bear: Bear, parts: List<List<u8>> = [] }

fn Listener.hear(edit self, take reading: Reading) { @parts.push(@bear.hear(reading)) }

// Returns the bear, which has yet to give its verdict, and the parts of the story that it heard.
pub fn listen(path: Path?) -> Listener {
  cores.use_huge_pages()
  opened = if path is some(named) { some(io.open(named)) } else { io.open_stdin() }
  file = take opened else return listen_to_stream(Stream { file: none })
  stat = file.stat()
  if stat.kind is :file and stat.size > piece_bytes {
    listen_to_file(file, stat.size)
  } else {
    listen_to_stream(Stream { file })
  }
}

fn listen_to_file(file: io.File, size: Size) -> Listener {
  var first_block = [u8(0); recording.block_bytes]
  read_exactly(file, 0, edit first_block)
  dimmer = bear.setting_of(first_block)
  starts = List.filled_by(size.ceil_div(stretch_bytes), i => i * stretch_bytes)
  cores.fold(starts, :in_order, Listener { bear: Bear.new(dimmer) }, start => {
    end = min(start + stretch_bytes, size)
    var reading = Reading.new(dimmer, start, end - start), light = List.filled(piece_bytes, u8(0))
    for at in start..end by piece_bytes {
      light.truncate(end - at)
      read_exactly(file, at, edit light)
      reading.add(light)
    }

    reading
  }, Listener.hear)
}

fn read_exactly(file: io.File, at: Size, edit into: [u8]) {
  if file.read_at(at, edit into) < into.size { fail file.error(:busy) }
}

// Input that has to be read in order. With no file, it's standard input.
unique type Stream { file: io.File?, position: Size = 0, has_ended: Bool = false }

data Piece { start: Size, light: List<u8> }

// Reads the next piece into `light`, and shortens that if the input ends first.
fn Stream.read(edit self, edit light: List<u8>) {
  var size = 0
  while size < light.size and not @has_ended {
    got = if @file is some(file) {
      file.read_at(@position, edit light[size..])
    } else {
      read_stdin(edit light[size..])
    }

    @has_ended = got == 0
    @position += got
    size += got
  }

  light.truncate(size)
}

// An io.Reader would cost a copy, and its smaller reads make a pipe much slower.
fn read_stdin(edit into: [u8]) -> Int {
  reason: system.FsError = match Stdin.read_into(edit into) {
    :ok(got) => return got
    :closed => return 0
    :failed(reason) => reason
    :canceled => :canceled
    :timed_out => :busy
    :malformed => :other
  }

  fail io.Error { path: "standard input", reason }
}

fn Stream.next(edit self) -> Piece? {
  var piece = Piece { start: @position, light: List.filled(piece_bytes, u8(0)) }
  @read(edit piece.light)
  if piece.light.is_empty() { none } else { piece }
}

fn listen_to_stream(take stream: Stream) -> Listener {
  var light = List.filled(piece_bytes, u8(0))
  stream.read(edit light)
  dimmer = bear.setting_of(light)
  var listener = Listener { bear: Bear.new(dimmer) }
  listener.parts.push(listener.bear.watch(light))
  crew = if dimmer is some(lit) { crews.for_pipe(lit, cores.count()) } else { 1 }
  if stream.has_ended or crew == 1 {
    while not stream.has_ended {
      stream.read(edit light)
      listener.parts.push(listener.bear.watch(light))
    }

    return listener
  }

  cores.at_most(crew)
  cores.fold_stream(stream, Stream.next, :in_order, listener, piece => {
    var reading = Reading.new(dimmer, piece.start, piece.light.size)
    reading.add(piece.light)
    reading
  }, Listener.hear).0
}
