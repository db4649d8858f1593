// Shows the bear a recording as it's read, so that the light is never held in memory.
//
// No part of a story may be told until the bear has accepted all of it. So the story is held until
// then, unless it's just as quick to read it from its file a second time.
import cores
import crc
import io
import system
import ./bear { Bear, Reading }
import ./crews
import ./dimmer { Dimmer, bits_per_block }
import ./output
import ./recording { is_recording }

// This much light stays in a core's cache while it's decoded.
const piece_bytes = 256 * 1024

// This much light carries about 512 KB of the story, which is a good size for a write.
fn stretch_bytes(dimmer: Dimmer?) -> Size { piece_bytes * (128 / bits_per_block(dimmer else 32)) }

// The bear has heard the whole recording, and has yet to give its verdict.
pub unique type Hearing { pub readonly bear: Bear, story: PendingStory }
  claim @bear.story == match @story {
    :held(parts) => parts.flat_map(part => part)
    :in_file(_, marks) => marks.flat_map(mark => mark.part)
  }

// Where the story waits for the verdict.
unique type PendingStory =
  | held(parts: List<List<u8>>)
  | in_file(light: LightFile, marks: List<Mark>)

// Has the bear hear a whole recording. With no path, that's standard input.
pub fn hear(path: Path?) -> Hearing {
  opened = if path is some(named) { some(io.open(named)) } else { io.open_stdin() }
  file = take opened else return hold_from_stream(Stream { file: none })
  stat = file.stat()
  if stat.kind is not :file or stat.size <= piece_bytes { return hold_from_stream(Stream { file }) }

  light = LightFile.new(file, stat.size)
  if light.dimmer is some(dimmer) and crews.can_read_twice(dimmer, cores.count()) {
    return mark_from_file(light)
  }

  hold_from_file(light)
}

fn hold_from_file(light: LightFile) -> Hearing {
  claim if succeeds { result.bear.light.size == light.size }

  cores.use_huge_pages()
  light.hear(Holder { bear: Bear.new(light.dimmer) }, Holder.hear).hearing()
}

// A bear, and the parts of the story that it has returned.
type Holder { bear: Bear, parts: List<List<u8>> = [] }
  claim @bear.story == @parts.flat_map(part => part)

fn Holder.hear(edit self, take reading: Reading) {
  claim @bear.light == old @bear.light + (old reading).light and @bear.dimmer == old @bear.dimmer
  claim @bear.seen == (old reading).end

  @parts.push(@bear.hear(reading))
}

fn Holder.hearing(take self) -> Hearing {
  Holder { bear, parts } = take self
  Hearing { bear, story: :held(parts) }
}

// What's kept of a part of the story that isn't held.
type Mark { size: Size, checksum: u64, part: ProofOnly<List<u8>> }
  claim @size == @part.size and @checksum == crc.crc64_of(0, @part)

// A bear, and a mark for each part of the story that it has returned.
type Marker { bear: Bear, marks: List<Mark> = [] }
  claim @bear.story == @marks.flat_map(mark => mark.part)

fn Marker.hear(edit self, take reading: Reading) {
  part = @bear.hear(reading)
  @marks.push(Mark { size: part.size, checksum: crc.crc64(0, part), part: proof_only(part) })
}

fn mark_from_file(take light: LightFile) -> Hearing {
  claim if succeeds { result.bear.light.size == (old light).size }

  Marker { bear, marks } = light.hear(Marker { bear: Bear.new(light.dimmer) }, Marker.hear)
  Hearing { bear, story: :in_file(light, marks) }
}

// Prints the story that the bear has accepted. If its file has changed since, this fails before it
// prints a part whose size or checksum is different.
pub fn Hearing.retell(self) {
  proved require @bear.dimmer is some(dimmer) and is_recording(@bear.light, @bear.story, dimmer)
  claim never uses Stdout except [print_parts, Reteller.hear]

  // It prints the parts of that story, or else reads them again and compares them with its marks.
  claim before print_parts(parts) { parts.flat_map(part => part) == @bear.story }
  claim before read_again(_, first, marks) {
    marks.flat_map(mark => mark.part) == @bear.story and first.light == @bear.light
  }

  claim print_parts.calls.size + read_again.calls.size <= 1
  claim if succeeds { print_parts returned _ or read_again returned _ }

  match @story {
    :held(parts) => print_parts(parts)
    :in_file(light, marks) => _ = read_again(light, @bear, marks)
  }
}

fn print_parts(parts: [List<u8>]) {
  claim if succeeds { io.printed() == parts.flat_map(part => part) }

  for part in parts { output.print(part) }
}

// Has a second bear tell the story that the first has accepted.
fn read_again(light: LightFile, first: Bear, marks: [Mark]) -> Reteller {
  proved require first.dimmer is some(dimmer) and is_recording(first.light, first.story, dimmer)

  // It has told as many parts as were marked, and each looks like the one in the same place.
  claim if succeeds {
    result.parts.size == marks.size
      and every i, part in result.parts { looks_like(part, marks[i].part) }
  }

  // If it has read the same light, it has told the very same story.
  claim if succeeds and result.bear.light == first.light {
    result.parts.flat_map(part => part) == first.story
  }

  again = light.hear(
    Reteller { bear: Bear.new(first.dimmer), marks: copy marks },
    (edit so_far, take reading) => so_far.hear(reading, light.file),
  )

  if again.told != marks.size { panic("the file is read in the same stretches both times") }
  proof if again.bear.light == first.light and first.dimmer is some(dimmer) {
    bear.story_fits(first)
    bear.clean_light_is_heard(again.bear, first.story, dimmer)
  }

  again
}

// This is all that can be checked without holding the story.
spec fn looks_like(part: [u8], accepted: [u8]) -> Bool {
  part.size == accepted.size and crc.crc64_of(0, part) == crc.crc64_of(0, accepted)
}

// A second bear, which prints each part that matches its mark.
type Reteller {
  bear: Bear,
  marks: List<Mark>,
  heard: Size = 0,
  told: Size = 0,
  parts: ProofOnly<List<List<u8>>> = proof_only([]),  // those that it has heard
}
  claim @told <= @heard <= @marks.size and @parts.size == @heard
  claim @bear.story == @parts.flat_map(part => part)
  claim @told < @heard or every i, part in @parts { looks_like(part, @marks[i].part) }

// Prints the next part of the story, unless it has changed.
fn Reteller.hear(edit self, take reading: Reading, file: io.File) {
  claim before output.print(part) {
    old @heard < (old @marks).size and looks_like(part, (old @marks)[old @heard].part)
  }

  claim if succeeds { io.printed() is some(part) and @parts == old @parts + [part] }

  mark = @marks[@heard]
  part = @bear.hear(reading)
  @heard += 1
  @parts = proof_only(@parts + [part])
  if part.size != mark.size or crc.crc64(0, part) != mark.checksum { fail file.error(:changed) }
  output.print(part)
  @told += 1
}

// A recording that all the cores can read at once.
unique type LightFile { file: io.File, size: Size, dimmer: Dimmer? }

fn LightFile.new(take file: io.File, size: Size) -> LightFile {
  var first_block = [u8(0); recording.block_bytes]
  read_exactly(file, 0, edit first_block)
  LightFile { file, size, dimmer: bear.setting_of(first_block) }
}

fn read_exactly(file: io.File, at: Size, edit into: [u8]) {
  if file.read_at(at, edit into) < into.size { fail file.error(:changed) }
}

// Reads the file on all cores, and passes each stretch to `hear` in order.
inline fn LightFile.hear<S: Owned, E: Copy>(
  self,
  take initial: S,
  hear: concurrent fn(edit S, take Reading) fails E | io.Error,
) -> S {
  stretch = stretch_bytes(@dimmer)
  starts = List.filled_by(@size.ceil_div(stretch), i => i * stretch)
  cores.fold(starts, :in_order, initial, start => @read(start, min(start + stretch, @size)), hear)
}

fn LightFile.read(self, start: Size, end: Size) -> Reading {
  require start <= end
  claim never uses files except [files.read]
  claim if succeeds { result.start == start and result.end == end }
  claim every contents: List<u8> {
    if succeeds and io.holds(@file.name, contents) {
      appears_at(contents, result.light, start) or start == end
    }
  }

  var reading = Reading.new(@dimmer, start, end - start), light = List.filled(piece_bytes, u8(0))
  while reading.end < end {
    light.truncate(end - reading.end)
    read_exactly(@file, reading.end, edit light)
    reading.add(light)
  }

  reading
}

// Input that has to be read in order. With no file, it's standard input.
unique type Stream {
  file: io.File?,
  position: Size = 0,
  has_ended: Bool = false,
  taken: ProofOnly<List<u8>> = proof_only([]),  // all that it has read
}

data Piece { start: Size, light: List<u8> }

// Reads the next piece into `light`, and shortens that if the input ends first.
fn Stream.read(edit self, edit light: List<u8>) {
  claim if succeeds {
    @taken == old @taken + light and (@has_ended or light.size == old light.size)
  }

  var size = 0
  while size < light.size and not @has_ended {
    got = if @file is some(file) {
      file.read_at(@position, edit light[size..])
    } else {
      read_stdin(edit light[size..])
    }

    @has_ended = got == 0
    @taken = proof_only(@taken + light[size..size + got])
    @position += got
    size += got
  }

  light.truncate(size)
}

// An io.Reader would cost a copy, and its smaller reads make a pipe much slower.
fn read_stdin(edit into: [u8]) -> Int {
  claim if succeeds { 0 <= result <= into.size }

  reason: system.FsError = match Stdin.read_into(edit into) {
    :ok(got) => return got
    :closed => return 0
    :failed(reason) => reason
    :canceled => :canceled
    :timed_out => :busy
    :malformed => :other
  }

  fail io.Error { path: "standard input", reason }
}

fn Stream.read_stretch(edit self, dimmer: Dimmer?, edit light: List<u8>) -> Reading {
  claim if succeeds { @taken == old @taken + result.light }

  end = @position + stretch_bytes(dimmer)
  var reading = Reading.new(dimmer, @position, stretch_bytes(dimmer))
  while @position < end and not @has_ended {
    @read(edit light)
    reading.add(light)
  }

  reading
}

fn Stream.next(edit self) -> Piece? {
  claim if succeeds {
    if result is some(piece) {
      @taken == old @taken + piece.light
    } else {
      @taken == old @taken and @has_ended
    }
  }

  var piece = Piece { start: @position, light: List.filled(piece_bytes, u8(0)) }
  @read(edit piece.light)
  if piece.light.is_empty() { none } else { piece }
}

fn hold_from_stream(take stream: Stream) -> Hearing {
  proved require stream.taken.is_empty()

  (holder, _) = hear_stream(stream)
  holder.hearing()
}

fn hear_stream(take stream: Stream) -> (Holder, Stream) {
  proved require stream.taken.is_empty()

  // The bear sees all of the input, in order.
  claim if succeeds { result.0.bear.light == result.1.taken }
  claim if succeeds { result.1.has_ended }

  var light = List.filled(piece_bytes, u8(0))
  stream.read(edit light)
  dimmer = bear.setting_of(light)
  var holder = Holder { bear: Bear.new(dimmer) }
  holder.parts.push(holder.bear.watch(light))
  if not stream.has_ended { cores.use_huge_pages() }

  crew = if dimmer is some(lit) { crews.for_pipe(lit, cores.count()) } else { 1 }
  if stream.has_ended or crew == 1 {
    while not stream.has_ended { holder.hear(stream.read_stretch(dimmer, edit light)) }

    return (holder, stream)
  }

  cores.at_most(crew)
  cores.fold_stream(stream, Stream.next, :in_order, holder, piece => {
    var reading = Reading.new(dimmer, piece.start, piece.light.size)
    reading.add(piece.light)
    reading
  }, Holder.hear)
}
