// Writes to standard output.
import io

// This is kept apart from io.Error, which is then always a failure to read.
pub type WriteFailed = reader_gone | incomplete(io.Error)

// Writes at once, from any core.
pub fn print(bytes: [u8]) {
  claim if succeeds { io.printed() == bytes }

  io.write_stdout(bytes) catch error {
    if error.reason is :closed { fail WriteFailed.reader_gone }
    fail WriteFailed.incomplete(error)
  }
}

// Gathers the small pieces that `fill` adds into large writes. Here SIGPIPE ends the program if the
// reader goes away. Where that's ignored, the output is incomplete, as after any other failure.
pub fn print_buffered(fill: fn(fn([u8]) fails io.Error) fails io.Error) {
  io.with_stdout(fill) catch error { fail WriteFailed.incomplete(error) }
}
