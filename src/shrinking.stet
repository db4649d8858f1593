// Gives the right reason when a file shrinks as it's read.
import io

// Runs some reads. std fails with `busy` if a file shrinks under them, and this says `changed`.
pub inline fn noticing_shrinks<R: Owned>(read: fn() -> R fails io.Error) -> R {
  read() catch io.Error { reason: :busy, path, .. } { fail io.Error { path, reason: :changed } }
}
