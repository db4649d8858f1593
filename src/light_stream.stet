// Reads a recording in order, as from a pipe, for `receive`.
import io
import system
import ./bear { Reading }
import ./dimmer { Dimmer }
import ./stretches { piece_bytes, stretch_bytes }

// Input that has to be read in order. With no file, it's standard input.
pub unique type LightStream {
  file: io.File?,
  position: Size = 0,
  pub readonly has_ended: Bool = false,
  pub readonly taken: ProofOnly<List<u8>> = proof_only([]),  // all that it has read
}

pub fn LightStream.new(take file: io.File?) -> LightStream { LightStream { file } }

pub data Piece { start: Size, light: List<u8> }

// Reads the next piece into `light`, and shortens that if the input ends first.
pub fn LightStream.read(edit self, edit light: List<u8>) {
  claim if succeeds {
    @taken == old @taken + light and (@has_ended or light.size == old light.size)
  }

  var size = 0
  while size < light.size and not @has_ended {
    got = if @file is some(file) {
      file.read_at(@position, edit light[size..])
    } else {
      read_stdin(edit light[size..])
    }

    @has_ended = got == 0
    @taken = proof_only(@taken + light[size..size + got])
    @position += got
    size += got
  }

  light.truncate(size)
}

// An io.Reader would cost a copy, and its smaller reads make a pipe much slower.
fn read_stdin(edit into: [u8]) -> Int {
  claim if succeeds { 0 <= result <= into.size }

  reason: system.FsError = match Stdin.read_into(edit into) {
    :ok(got) => return got
    :closed => return 0
    :failed(reason) => reason
    :canceled => :canceled
    :timed_out => :busy
    :malformed => :other
  }

  fail io.Error { path: "standard input", reason }
}

pub fn LightStream.read_stretch(edit self, dimmer: Dimmer?, edit light: List<u8>) -> Reading {
  claim if succeeds { @taken == old @taken + result.light }

  end = @position + stretch_bytes(dimmer)
  var reading = Reading.new(dimmer, @position, stretch_bytes(dimmer))
  while @position < end and not @has_ended {
    @read(edit light)
    reading.add(light)
  }

  reading
}

pub fn LightStream.next(edit self) -> Piece? {
  claim if succeeds {
    if result is some(piece) {
      @taken == old @taken + piece.light
    } else {
      @taken == old @taken and @has_ended
    }
  }

  var piece = Piece { start: @position, light: List.filled(piece_bytes, u8(0)) }
  @read(edit piece.light)
  if piece.light.is_empty() { none } else { piece }
}
