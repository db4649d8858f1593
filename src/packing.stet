// Cuts bytes into numbers of a few bits each, lowest bit first, and joins them again.
import ./dimmer { Width }

// Eight numbers fill a whole number of bytes, whatever their width.
pub const group_size = 8

// Whole groups can be worked on apart, so each core takes this many at a time. Their numbers fit in
// its fastest cache.
pub const groups_per_piece = 256

// Fills `numbers` with the bits of `bytes`, `width` bits to each.
pub fn split(bytes: [u8], width: Width, edit numbers: [u64]) {
  require bytes.size * 8 == numbers.size * width
  claim every number in numbers { number >> width == 0 }

  mask = (u64(1) << width) - 1
  for i, edit number in numbers {
    first_bit = i * width
    at = first_bit / 8
    skipped = first_bit % 8
    var bits = bytes[at..].load_le64_padded() >> skipped

    // A wide number that starts late in its first byte reaches into a ninth.
    if skipped + width > 64 { bits |= u64(bytes[at + 8]) <<% (64 - skipped) }
    number = bits & mask
  }
}

// Undoes `split`. Each number has to fit in `width` bits.
pub fn join(numbers: [u64], width: Width, edit bytes: [u8]) {
  require bytes.size * 8 == numbers.size * width
  require every number in numbers { number >> width == 0 }

  var pending = u64(0), pending_bits = 0, at = 0
  for number in numbers {
    pending |= number <<% pending_bits
    pending_bits += width
    if pending_bits >= 64 {
      bytes.store_le64(at, pending)
      at += 8
      pending_bits -= 64
      pending = number >> (width - pending_bits)
    }
  }

  bytes[at..].copy_from(pending.le_bytes()[..pending_bits / 8])
}
