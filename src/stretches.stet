// How much light `receive` takes at a time. It never holds all of it in memory.
import ./dimmer { Dimmer, bits_per_block }

// This much light stays in a core's cache while it's decoded.
pub const piece_bytes = 256 * 1024

// This much light carries about 512 KB of the story, which is a good size for a write.
pub fn stretch_bytes(dimmer: Dimmer?) -> Size {
  piece_bytes * (128 / bits_per_block(dimmer else 32))
}
