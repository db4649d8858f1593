// Chooses how many cores make or read a recording. More aren't always faster.
import ./dimmer { Dimmer, bits_per_block }

// With one slot lit or dark, a block is worked out in less time than the system takes to copy it.
pub fn is_quick(dimmer: Dimmer) -> Bool { dimmer == 1 or dimmer == 63 }

// The program at a pipe's other end needs cores too, and both ends wait if either is kept off one.
// Quick blocks take longer to move from one core's cache to another's than to work out, so the core
// that's using the pipe does that itself.
pub fn for_pipe(dimmer: Dimmer, core_count: Int) -> Int {
  if is_quick(dimmer) { 1 } else { max(core_count / 2, 1) }
}

// Only one core can write at a time, and one more keeps it supplied with quick blocks.
pub fn for_writing_file(dimmer: Dimmer, core_count: Int) -> Int {
  if is_quick(dimmer) { min(core_count, 2) } else { core_count }
}

// While one core writes a story out, the others are idle. Three of them can decode it again as fast
// as it's written, if its light is at most twice its size.
pub fn can_read_twice(dimmer: Dimmer, core_count: Int) -> Bool {
  core_count >= 4 and bits_per_block(dimmer) >= 32
}
