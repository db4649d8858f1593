// Writes to standard output from any core.
import io

// This is kept apart from io.Error, since a read can fail in the same call.
pub data WriteFailed { error: io.Error }

pub fn print(bytes: [u8]) {
  claim if succeeds { io.printed() == bytes }

  io.write_stdout(bytes) catch error { fail WriteFailed { error } }
}
