// Reads a recording from a file, on all cores, for `receive`.
import cores
import io
import ./bear { Reading }
import ./dimmer { Dimmer }
import ./recording
import ./stretches { piece_bytes, stretch_bytes }

// A recording that all the cores can read at once.
pub unique type LightFile {
  pub readonly file: io.File,
  pub readonly size: Size,
  pub readonly dimmer: Dimmer?,
}

pub fn LightFile.new(take file: io.File, size: Size) -> LightFile {
  var first_block = [u8(0); recording.block_bytes]
  read_exactly(file, 0, edit first_block)
  LightFile { file, size, dimmer: bear.setting_of(first_block) }
}

fn read_exactly(file: io.File, at: Size, edit into: [u8]) {
  if file.read_at(at, edit into) < into.size { fail file.error(:changed) }
}

// Reads the file on all cores, and passes each stretch to `hear` in order.
pub inline fn LightFile.hear<S: Owned, E: Copy>(
  self,
  take initial: S,
  hear: concurrent fn(edit S, take Reading) fails E | io.Error,
) -> S {
  stretch = stretch_bytes(@dimmer)
  starts = List.filled_by(@size.ceil_div(stretch), i => i * stretch)
  cores.fold(starts, :in_order, initial, start => @read(start, min(start + stretch, @size)), hear)
}

fn LightFile.read(self, start: Size, end: Size) -> Reading {
  require start <= end
  claim never uses files except [files.read]
  claim if succeeds { result.start == start and result.end == end }
  claim every contents: List<u8> {
    if succeeds and io.holds(@file.name, contents) {
      appears_at(contents, result.light, start) or start == end
    }
  }

  var reading = Reading.new(@dimmer, start, end - start), light = List.filled(piece_bytes, u8(0))
  while reading.end < end {
    light.truncate(end - reading.end)
    read_exactly(@file, reading.end, edit light)
    reading.add(light)
  }

  reading
}
