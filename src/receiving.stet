// Shows the bear a recording as it's read, for `receive`, and then retells its story.
//
// No part of a story may be told until the bear has accepted all of it. So the story is held until
// then, unless it's just as quick to read it from its file a second time.
import cores
import crc
import io
import ./bear { Bear, Reading }
import ./crews
import ./light_file { LightFile }
import ./light_stream { LightStream }
import ./output
import ./recording { is_recording }
import ./stretches { piece_bytes }

// The bear has heard the whole recording, and has yet to give its verdict.
pub unique type Hearing { pub readonly bear: Bear, story: PendingStory }
  claim @bear.story == match @story {
    :held(parts) => parts.flat_map(part => part)
    :in_file(_, marks) => marks.flat_map(mark => mark.part)
  }

// Where the story waits for the verdict.
unique type PendingStory =
  | held(parts: List<List<u8>>)
  | in_file(light: LightFile, marks: List<Mark>)

// Has the bear hear a whole recording. With no path, that's standard input.
pub fn hear(path: Path?) -> Hearing {
  opened = if path is some(named) { some(io.open(named)) } else { io.open_stdin() }
  file = take opened else return hold_from_stream(LightStream.new(none))
  stat = file.stat()
  if stat.kind is not :file or stat.size <= piece_bytes {
    return hold_from_stream(LightStream.new(file))
  }

  light = LightFile.new(file, stat.size)
  if light.dimmer is some(dimmer) and crews.can_read_twice(dimmer, cores.count()) {
    return mark_from_file(light)
  }

  hold_from_file(light)
}

fn hold_from_file(light: LightFile) -> Hearing {
  claim if succeeds { result.bear.light.size == light.size }

  cores.use_huge_pages()
  light.hear(Holder { bear: Bear.new(light.dimmer) }, Holder.hear).hearing()
}

fn hold_from_stream(take stream: LightStream) -> Hearing {
  proved require stream.taken.is_empty()

  (holder, _) = hear_stream(stream)
  holder.hearing()
}

fn hear_stream(take stream: LightStream) -> (Holder, LightStream) {
  proved require stream.taken.is_empty()

  // The bear sees all of the input, in order.
  claim if succeeds { result.0.bear.light == result.1.taken }
  claim if succeeds { result.1.has_ended }

  var light = List.filled(piece_bytes, u8(0))
  stream.read(edit light)
  dimmer = bear.setting_of(light)
  var holder = Holder { bear: Bear.new(dimmer) }
  holder.parts.push(holder.bear.watch(light))
  if not stream.has_ended { cores.use_huge_pages() }

  crew = if dimmer is some(lit) { crews.for_pipe(lit, cores.count()) } else { 1 }
  if stream.has_ended or crew == 1 {
    while not stream.has_ended { holder.hear(stream.read_stretch(dimmer, edit light)) }

    return (holder, stream)
  }

  cores.at_most(crew)
  cores.fold_stream(stream, LightStream.next, :in_order, holder, piece => {
    var reading = Reading.new(dimmer, piece.start, piece.light.size)
    reading.add(piece.light)
    reading
  }, Holder.hear)
}

// A bear, and the parts of the story that it has returned.
type Holder { bear: Bear, parts: List<List<u8>> = [] }
  claim @bear.story == @parts.flat_map(part => part)

fn Holder.hear(edit self, take reading: Reading) {
  claim @bear.light == old @bear.light + (old reading).light and @bear.dimmer == old @bear.dimmer
  claim @bear.seen == (old reading).end

  @parts.push(@bear.hear(reading))
}

fn Holder.hearing(take self) -> Hearing {
  Holder { bear, parts } = take self
  Hearing { bear, story: :held(parts) }
}

// What's kept of a part of the story that isn't held.
type Mark { size: Size, checksum: u64, part: ProofOnly<List<u8>> }
  claim @size == @part.size and @checksum == crc.crc64_of(0, @part)

// A bear, and a mark for each part of the story that it has returned.
type Marker { bear: Bear, marks: List<Mark> = [] }
  claim @bear.story == @marks.flat_map(mark => mark.part)

fn Marker.hear(edit self, take reading: Reading) {
  part = @bear.hear(reading)
  @marks.push(Mark { size: part.size, checksum: crc.crc64(0, part), part: proof_only(part) })
}

fn mark_from_file(take light: LightFile) -> Hearing {
  claim if succeeds { result.bear.light.size == (old light).size }

  Marker { bear, marks } = light.hear(Marker { bear: Bear.new(light.dimmer) }, Marker.hear)
  Hearing { bear, story: :in_file(light, marks) }
}

// Prints the story that the bear has accepted. If its file has changed since, this fails before it
// prints a part whose size or checksum is different.
pub fn Hearing.retell(self) {
  proved require @bear.dimmer is some(dimmer) and is_recording(@bear.light, @bear.story, dimmer)
  claim never uses Stdout except [print_parts, Reteller.hear]

  // It prints the parts of that story, or else reads them again and compares them with its marks.
  claim before print_parts(parts) { parts.flat_map(part => part) == @bear.story }
  claim before read_again(_, first, marks) {
    marks.flat_map(mark => mark.part) == @bear.story and first.light == @bear.light
  }

  claim print_parts.calls.size + read_again.calls.size <= 1
  claim if succeeds { print_parts returned _ or read_again returned _ }

  match @story {
    :held(parts) => print_parts(parts)
    :in_file(light, marks) => _ = read_again(light, @bear, marks)
  }
}

fn print_parts(parts: [List<u8>]) {
  claim if succeeds { io.printed() == parts.flat_map(part => part) }

  for part in parts { output.print(part) }
}

// Has a second bear tell the story that the first has accepted.
fn read_again(light: LightFile, first: Bear, marks: [Mark]) -> Reteller {
  proved require first.dimmer is some(dimmer) and is_recording(first.light, first.story, dimmer)

  // It has told as many parts as were marked, and each looks like the one in the same place.
  claim if succeeds {
    result.parts.size == marks.size
      and every i, part in result.parts { looks_like(part, marks[i].part) }
  }

  // If it has read the same light, it has told the very same story.
  claim if succeeds and result.bear.light == first.light {
    result.parts.flat_map(part => part) == first.story
  }

  again = light.hear(
    Reteller { bear: Bear.new(first.dimmer), marks: copy marks },
    (edit so_far, take reading) => so_far.hear(reading, light.file),
  )

  if again.told != marks.size { panic("the file is read in the same stretches both times") }
  proof if again.bear.light == first.light and first.dimmer is some(dimmer) {
    bear.story_fits(first)
    bear.clean_light_is_heard(again.bear, first.story, dimmer)
  }

  again
}

// This is all that can be checked without holding the story.
spec fn looks_like(part: [u8], accepted: [u8]) -> Bool {
  part.size == accepted.size and crc.crc64_of(0, part) == crc.crc64_of(0, accepted)
}

// A second bear, which prints each part that matches its mark.
type Reteller {
  bear: Bear,
  marks: List<Mark>,
  heard: Size = 0,
  told: Size = 0,
  parts: ProofOnly<List<List<u8>>> = proof_only([]),  // those that it has heard
}
  claim @told <= @heard <= @marks.size and @parts.size == @heard
  claim @bear.story == @parts.flat_map(part => part)
  claim @told < @heard or every i, part in @parts { looks_like(part, @marks[i].part) }

// Prints the next part of the story, unless it has changed.
fn Reteller.hear(edit self, take reading: Reading, file: io.File) {
  claim before output.print(part) {
    old @heard < (old @marks).size and looks_like(part, (old @marks)[old @heard].part)
  }

  claim if succeeds { io.printed() is some(part) and @parts == old @parts + [part] }

  mark = @marks[@heard]
  part = @bear.hear(reading)
  @heard += 1
  @parts = proof_only(@parts + [part])
  if part.size != mark.size or crc.crc64(0, part) != mark.checksum { fail file.error(:changed) }
  output.print(part)
  @told += 1
}
