// Shows the bear a recording as it's read, so that the light is never held in memory.
//
// No part of a story may be told until the bear has accepted all of it. So the story is held until
// then, unless it's just as quick to read it from its file a second time.
import cores
import crc
import io
import system
import ./bear { Bear, Reading }
import ./crews
import ./dimmer { Dimmer, bits_per_block }
import ./output { WriteFailed }
import ./recording

// This much light stays in a core's cache while it's decoded.
const piece_bytes = 256 * 1024

// This much light carries about 512 KB of the story, which is a good size for a write.
fn stretch_bytes(dimmer: Dimmer?) -> Size { piece_bytes * (128 / bits_per_block(dimmer else 32)) }

// The bear has heard the whole recording, and has yet to give its verdict.
pub unique type Hearing { pub readonly bear: Bear, story: Story }

unique type Story = held(parts: List<List<u8>>) | in_file(light: LightFile, checksums: List<u64>)

pub fn listen(path: Path?) -> Hearing {
  opened = if path is some(named) { some(io.open(named)) } else { io.open_stdin() }
  file = take opened else return listen_to_stream(Stream { file: none })
  stat = file.stat()
  if stat.kind is not :file or stat.size <= piece_bytes { return listen_to_stream(Stream { file }) }

  light = LightFile.new(file, stat.size)
  if light.dimmer is some(dimmer) and crews.can_read_twice(dimmer, cores.count()) {
    return listen_without_holding(light)
  }

  cores.use_huge_pages()
  (bear, parts) = light.hear(List<List<u8>>(), (edit parts, take part) => parts.push(part))
  Hearing { bear, story: :held(parts) }
}

fn listen_without_holding(take light: LightFile) -> Hearing {
  (bear, checksums) =
    light.hear(List<u64>(), (edit checksums, take part) => checksums.push(crc.crc64(0, part)))
  Hearing { bear, story: :in_file(light, checksums) }
}

// Passes on the story that the bear heard. If its file has changed since, this fails before it
// passes on any part that's different.
pub fn Hearing.retell(self, tell: concurrent fn([u8]) fails WriteFailed) {
  match @story {
    :held(parts) => for part in parts { tell(part) }
    :in_file(light, checksums) => {
      _ = light.hear(0, (edit told, take part) => {
        if crc.crc64(0, part) != checksums[told] { fail light.file.error(:changed) }
        tell(part)
        told += 1
      })
    }
  }
}

// A recording that all the cores can read at once.
unique type LightFile { file: io.File, size: Size, dimmer: Dimmer? }

fn LightFile.new(take file: io.File, size: Size) -> LightFile {
  var first_block = [u8(0); recording.block_bytes]
  read_exactly(file, 0, edit first_block)
  LightFile { file, size, dimmer: bear.setting_of(first_block) }
}

fn read_exactly(file: io.File, at: Size, edit into: [u8]) {
  if file.read_at(at, edit into) < into.size { fail file.error(:busy) }
}

// Has a new bear hear the file, and calls `keep` with each part of the story in turn.
fn LightFile.hear<S: Owned, E: Copy>(
  self,
  take initial: S,
  keep: concurrent fn(edit S, take List<u8>) fails E | io.Error,
) -> (Bear, S) {
  stretch = stretch_bytes(@dimmer)
  starts = List.filled_by(@size.ceil_div(stretch), i => i * stretch)
  cores.fold(
    starts,
    :in_order,
    (Bear.new(@dimmer), initial),
    start => @read(start, min(start + stretch, @size)),
    (edit state, take reading) => keep(edit state.1, state.0.hear(reading)),
  )
}

fn LightFile.read(self, start: Size, end: Size) -> Reading {
  var reading = Reading.new(@dimmer, start, end - start), light = List.filled(piece_bytes, u8(0))
  for at in start..end by piece_bytes {
    light.truncate(end - at)
    read_exactly(@file, at, edit light)
    reading.add(light)
  }

  reading
}

// Input that has to be read in order. With no file, it's standard input.
unique type Stream { file: io.File?, position: Size = 0, has_ended: Bool = false }

data Piece { start: Size, light: List<u8> }

// Reads the next piece into `light`, and shortens that if the input ends first.
fn Stream.read(edit self, edit light: List<u8>) {
  var size = 0
  while size < light.size and not @has_ended {
    got = if @file is some(file) {
      file.read_at(@position, edit light[size..])
    } else {
      read_stdin(edit light[size..])
    }

    @has_ended = got == 0
    @position += got
    size += got
  }

  light.truncate(size)
}

// An io.Reader would cost a copy, and its smaller reads make a pipe much slower.
fn read_stdin(edit into: [u8]) -> Int {
  reason: system.FsError = match Stdin.read_into(edit into) {
    :ok(got) => return got
    :closed => return 0
    :failed(reason) => reason
    :canceled => :canceled
    :timed_out => :busy
    :malformed => :other
  }

  fail io.Error { path: "standard input", reason }
}

fn Stream.read_stretch(edit self, dimmer: Dimmer?, edit light: List<u8>) -> Reading {
  end = @position + stretch_bytes(dimmer)
  var reading = Reading.new(dimmer, @position, stretch_bytes(dimmer))
  while @position < end and not @has_ended {
    @read(edit light)
    reading.add(light)
  }

  reading
}

fn Stream.next(edit self) -> Piece? {
  var piece = Piece { start: @position, light: List.filled(piece_bytes, u8(0)) }
  @read(edit piece.light)
  if piece.light.is_empty() { none } else { piece }
}

data Listener { bear: Bear, parts: List<List<u8>> = [] }

fn Listener.hear(edit self, take reading: Reading) { @parts.push(@bear.hear(reading)) }

fn listen_to_stream(take stream: Stream) -> Hearing {
  var light = List.filled(piece_bytes, u8(0))
  stream.read(edit light)
  dimmer = bear.setting_of(light)
  var listener = Listener { bear: Bear.new(dimmer) }
  listener.parts.push(listener.bear.watch(light))
  if not stream.has_ended { cores.use_huge_pages() }

  crew = if dimmer is some(lit) { crews.for_pipe(lit, cores.count()) } else { 1 }
  if stream.has_ended or crew == 1 {
    while not stream.has_ended { listener.hear(stream.read_stretch(dimmer, edit light)) }
  } else {
    cores.at_most(crew)
    listener = cores.fold_stream(stream, Stream.next, :in_order, listener, piece => {
      var reading = Reading.new(dimmer, piece.start, piece.light.size)
      reading.add(piece.light)
      reading
    }, Listener.hear).0
  }

  Hearing { bear: take listener.bear, story: :held(take listener.parts) }
}
