part of digits

// Whether the word has the `width` bits from `pos` on, and no others.
pub spec fn is_field(word: u64, bytes: [u8], pos: Int, width: Int) -> Bool {
  every k in 0..64 {
    has_bit(word, k) == (k < width and bit_at(bytes, pos + k) == 1)
  }
}

pub proof fn field_is_digit(word: u64, bytes: [u8], width: Int, i: Int) {
  require 0 < width < 64, is_field(word, bytes, i * width, width)
  claim word == digit(bytes, width, i)

  low_bits.field_is_number(word, bytes, i * width, 0, width)
  high_bits_are_clear(word, width)
}

proof fn high_bits_are_clear(word: u64, width: Int) {
  require 0 < width < 64, every k in width..64 { not has_bit(word, k) }
  claim word & low_bits.low_mask(width) == word
}

pub proof fn digit_is_field(bytes: [u8], width: Int, i: Int) {
  require 0 < width < 64
  claim 0 <= digit(bytes, width, i) < 1 << width and digit(bytes, width, i) < 1 << 63
  claim is_field(u64(digit(bytes, width, i)), bytes, i * width, width)

  low_bits.number_is_in_word(bytes, i * width, 0, width)
  low_bits.word_at_matches(bytes, i * width)
}

// Each `width` bytes hold eight digits, so bytes can be cut there.
pub proof fn digit_of_slice(bytes: [u8], width: Int, groups: Int, end: Int, i: Int) {
  require width > 0, groups >= 0, groups * width <= end <= bytes.size, i >= 0
  require (i + 1) * width <= 8 * (end - groups * width) or end == bytes.size
  claim digit(bytes[groups * width..end], width, i) == digit(bytes, width, 8 * groups + i)

  low_bits.slice_has_same_number(bytes, groups * width, end, i * width, width)
}

// The same, for a run of whole groups.
pub proof fn digits_of_groups(bytes: [u8], width: Int, first: Int, count: Int) {
  require width > 0, first >= 0, count >= 0, first * width + count * width <= bytes.size
  claim every i in 0..8 * count {
    digit(bytes[first * width..first * width + count * width], width, i)
      == digit(bytes, width, 8 * first + i)
  } by {
    digit_of_slice(bytes, width, first, first * width + count * width, i)
  }
}

pub proof fn same_bits_are_same_bytes(a: [u8], b: [u8], size: Int) {
  require 0 <= size <= a.size, size <= b.size
  require every pos in 0..8 * size { bit_at(a, pos) == bit_at(b, pos) }
  claim a[..size] == b[..size]

  prove every at in 0..size { a[at] == b[at] } by {
    low_bits.same_bits_give_same_number(a, 8 * at, b, 8 * at, 8)
  }
}

pub proof fn same_digits_are_same_bytes(a: [u8], b: [u8], width: Int, count: Int) {
  require 0 < width < 64, a.size == b.size, count * width == 8 * a.size
  require every i in 0..count { digit(a, width, i) == digit(b, width, i) }
  claim a == b

  prove every pos in 0..8 * a.size { bit_at(a, pos) == bit_at(b, pos) } by {
    i = pos / width
    digit_is_field(a, width, i)
    digit_is_field(b, width, i)
  }

  same_bits_are_same_bytes(a, b, a.size)
}

// A limit on the number in the first eight bytes limits the digits that lie within them.
pub proof fn digit_of_first_word(bytes: [u8], width: Int, i: Int, limit: Int) {
  require 0 < width < 64, i >= 0, 0 <= i * width < 64, (i + 1) * width <= 64
  require bytes.size >= 8, bytes.load_le64(0) <= limit <= u64.max_value()
  claim digit(bytes, width, i) <= limit >> (i * width)

  word = bytes.load_le64(0)
  prove low_bits.word_matches(word, bytes, 0, 0, 64)
  low_bits.field_is_number(word, bytes, 0, i * width, width)
  masking_keeps_order(word, u64(limit), i * width, low_bits.low_mask(width))
}

proof fn masking_keeps_order(word: u64, limit: u64, shift: Int, mask: u64) {
  require word <= limit, 0 <= shift < 64
  claim (word >> shift) & mask <= limit >> shift by bits
}
