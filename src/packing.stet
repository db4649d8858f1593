// Cuts bytes into numbers of a few bits each, lowest bit first, and joins them again.
part proofs/splitting

import cursor/low_bits { bit_at }
import ./digits { digit, is_field }
import ./dimmer { Width }

// Eight numbers fill a whole number of bytes, whatever their width.
pub const group_size = 8

// The lamp and the bear work on this many groups at a time, whose numbers fit in the fastest cache.
pub const groups_per_step = 128

// A group is one vector. It holds either a number or eight bytes in each lane.
type Row = [u64; group_size]

const row_bytes = 64

// Fills `numbers` with the bits of `bytes`, `width` bits to each.
pub fn split(bytes: [u8], width: Width, edit numbers: [u64]) {
  require bytes.size % width == 0, numbers.size == bytes.size / width * group_size
  claim every i in 0..numbers.size { numbers[i] == digit(bytes, width, i) }

  // A whole row is loaded for each group, so the last few are read from a copy with room after it.
  groups = max(bytes.size - row_bytes + width, 0) / width
  split_groups(bytes, width, edit numbers[..groups * group_size])

  rest = bytes[groups * width..]
  var padded = [u8(0); 2 * row_bytes]
  padded[..rest.size].copy_from(rest)
  proof copy_has_same_digits(bytes, width, groups, padded)
  split_groups(padded, width, edit numbers[groups * group_size..])
}

simd fn split_groups(bytes: [u8], width: Width, edit numbers: [u64]) {
  require numbers.size % group_size == 0
  claim every i in 0..numbers.size { numbers[i] == digit(bytes, width, i) }

  cuts = Cuts.of(width)
  for group in 0..numbers.size / group_size {
    invariant every i in 0..group * group_size { numbers[i] == digit(bytes, width, i) }

    window = bytes[group * width..][..row_bytes]
    row = cuts.numbers_in(window, width)
    prove every i in 0..8 { row[i] == digit(bytes, width, group * group_size + i) } by {
      prove (i + 1) * width <= 8 * 60
      digits.digit_of_slice(bytes, width, group, group * width + row_bytes, i)
    }

    edit to = numbers[group * group_size..][..group_size]
    for i in 0..8 { to[i] = row[i] }
  }
}

// Where each number of a group starts and ends, in a row of words.
data Cuts { first_words: Row, last_words: Row, skipped: Row }

inline fn Cuts.of(width: Width) -> Cuts {
  claim result.suit(width)

  var first_words = [u64(0); 8], last_words = [u64(0); 8], skipped = [u64(0); 8]
  for i in 0..8 {
    invariant every j in 0..i {
      is_cut(j * width, width, first_words[j], last_words[j], skipped[j])
    }

    first_words[i] = u64(i * width / 64)
    last_words[i] = u64((i * width + width - 1) / 64)
    skipped[i] = u64(i * width % 64)
  }

  Cuts { first_words, last_words, skipped }
}

inline fn Cuts.numbers_in(self, window: [u8], width: Width) -> Row {
  require window.size == row_bytes
  proved require @suit(width)
  claim every i in 0..8 { result[i] == digit(window, width, i) }

  mask = (u64(1) << width) - 1
  var words = [u64(0); 8], row = [u64(0); 8]
  if width <= 8 {
    word = window.load_le64(0)
    for i in 0..8 {
      invariant every j in 0..i { row[j] == digit(window, width, j) }

      proof narrow_cut_is_digit(window, width, i, @skipped[i])
      row[i] = (word >> Int(@skipped[i] & 63)) & mask
    }
  } else {
    // If a number's first word is also its last, `high` adds nothing inside the mask.
    for i in 0..8 { words[i] = window.load_le64(8 * i) }
    for i in 0..8 {
      invariant every j in 0..i { row[j] == digit(window, width, j) }

      proof cut_is_digit(window, words, width, i, @first_words[i], @last_words[i], @skipped[i])
      low = words[Int(@first_words[i] & 7)] >> Int(@skipped[i] & 63)
      high = words[Int(@last_words[i] & 7)] <<% Int((64 - (@skipped[i] & 63)) & 63)
      row[i] = (low | high) & mask
    }
  }

  row
}

// Undoes `split`. Each number has to fit in `width` bits.
pub simd fn join(numbers: [u64], width: Width, edit bytes: [u8]) {
  require bytes.size % width == 0, numbers.size == bytes.size / width * group_size
  require every number in numbers { number >> width == 0 }

  // Narrow numbers are paired up until they have at least 32 bits.
  if width >= 32 {
    join_merged<1>(numbers, width, edit bytes)
  } else if width >= 16 {
    join_merged<2>(numbers, width, edit bytes)
  } else if width >= 8 {
    join_merged<4>(numbers, width, edit bytes)
  } else {
    join_merged<8>(numbers, width, edit bytes)
  }
}

// Merges `n` groups at a time into one, whose numbers are `n` times as wide, and stores that.
inline fn join_merged<n>(numbers: [u64], width: Width, edit bytes: [u8]) {
  require 32 <= n * width < 64

  step = n * width
  layout = layouts[step - 32]

  // A whole row is stored each time, and the next overwrites its end.
  rows = max(bytes.size - row_bytes + step, 0) / step
  for i in 0..rows {
    words = layout.words_of(merge<n>(numbers[i * n * group_size..][..n * group_size], width))
    edit window = bytes[i * step..][..row_bytes]
    for j in 0..8 { window.store_le64(8 * j, words[j]) }
  }

  // The last rows don't have room for that, and may be short of groups.
  for i in rows..bytes.size.ceil_div(step) {
    part = numbers.chunk_up_to(i, n * group_size)
    var padded = [u64(0); 8 * group_size], window = [u8(0); row_bytes]
    padded[..part.size].copy_from(part)
    words = layout.words_of(merge<n>(padded[..n * group_size], width))
    for j in 0..8 { window.store_le64(8 * j, words[j]) }
    edit to = bytes.chunk_up_to(i, step)
    to.copy_from(window[..to.size])
  }
}

inline fn merge<n>(numbers: [u64], width: Width) -> Row {
  require numbers.size == n * group_size, n * width < 64

  var rows = [[u64(0); 8]; 8]
  for j in 0..n {
    for i in 0..8 { rows[j][i] = numbers[8 * j + i] }
  }

  for level in 0..3 {
    for j in 0..n >> (level + 1) {
      var both = [u64(0); 16]
      for i in 0..8 { both[i] = rows[2 * j][i] }
      for i in 0..8 { both[8 + i] = rows[2 * j + 1][i] }
      for i in 0..8 {
        rows[j][i] = both[2 * i] | (both[2 * i + 1] <<% (width << level))
      }
    }
  }

  rows[0]
}

// Where each word of a row of bytes gets its bits. Numbers of at least 32 bits give it the end of
// one, and then the start of at most two more.
data Layout { first: Row, skipped: Row, later: [Source; 2] }

// The mask is all ones for a word that the number reaches, and otherwise 0.
data Source { number: Row, shift: Row, mask: Row }

inline fn Layout.words_of(self, numbers: Row) -> Row {
  var words = [u64(0); 8]
  for j in 0..8 {
    words[j] = numbers[Int(@first[j] & 7)] >> Int(@skipped[j] & 63)
  }

  for source in @later {
    for j in 0..8 {
      bits = numbers[Int(source.number[j] & 7)] <<% Int(source.shift[j] & 63)
      words[j] |= bits & source.mask[j]
    }
  }

  words
}

// There's one for each width from 32 to 63.
const layouts = List.filled_by(32, i => make_layout(32 + i))

fn make_layout(width: Int) -> Layout {
  unused = Source { number: [0; 8], shift: [0; 8], mask: [0; 8] }
  var layout = Layout { first: [0; 8], skipped: [0; 8], later: [unused; 2] }
  for j in 0..8 {
    first = 64 * j / width
    layout.first[j] = u64(first)
    layout.skipped[j] = u64(64 * j % width)
    for k, edit source in layout.later {
      shift = (first + 1 + k) * width - 64 * j
      if shift < 64 {
        source.number[j] = u64(first + 1 + k)
        source.shift[j] = u64(shift)
        source.mask[j] = u64.max_value()
      }
    }
  }

  layout
}
