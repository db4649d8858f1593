// Cuts bytes into numbers of a few bits each, lowest bit first, and joins them again.
part proofs/joining, proofs/splitting

import cursor/low_bits { bit_at }
import ./digits { digit, is_field }
import ./dimmer { Width }

// Eight numbers fill a whole number of bytes, whatever their width.
pub const group_size = 8

// The lamp and the bear work on this many groups at a time, whose numbers fit in the fastest cache.
pub const groups_per_step = 128

// A group is one vector. It holds either a number or eight bytes in each lane.
type Row = [u64; group_size]

const row_bytes = 64

// Fills `numbers` with the bits of `bytes`, `width` bits to each.
pub fn split(bytes: [u8], width: Width, edit numbers: [u64]) {
  require bytes.size % width == 0, numbers.size == bytes.size / width * group_size
  claim every i in 0..numbers.size { numbers[i] == digit(bytes, width, i) }

  // A whole row is loaded for each group, so the last few are read from a copy with room after it.
  groups = max(bytes.size - row_bytes + width, 0) / width
  split_groups(bytes, width, edit numbers[..groups * group_size])

  rest = bytes[groups * width..]
  var padded = [u8(0); 2 * row_bytes]
  padded[..rest.size].copy_from(rest)
  proof copy_has_same_digits(bytes, width, groups, padded)
  split_groups(padded, width, edit numbers[groups * group_size..])
}

simd fn split_groups(bytes: [u8], width: Width, edit numbers: [u64]) {
  require numbers.size % group_size == 0
  claim every i in 0..numbers.size { numbers[i] == digit(bytes, width, i) }

  cuts = Cuts.of(width)
  for group in 0..numbers.size / group_size {
    window = bytes[group * width..][..row_bytes]
    row = cuts.numbers_in(window, width)
    prove every i in 0..8 { row[i] == digit(bytes, width, group * group_size + i) } by {
      digits.digit_of_slice(bytes, width, group, group * width + row_bytes, i)
    }

    edit to = numbers[group * group_size..][..group_size]
    for i in 0..8 { to[i] = row[i] }
  }
}

// Where each number of a group starts and ends, in a row of words.
data Cuts { first_words: Row, last_words: Row, skipped: Row }

inline fn Cuts.of(width: Width) -> Cuts {
  claim result.suit(width)

  var first_words = [u64(0); 8], last_words = [u64(0); 8], skipped = [u64(0); 8]
  for i in 0..8 {
    first_words[i] = u64(i * width / 64)
    last_words[i] = u64((i * width + width - 1) / 64)
    skipped[i] = u64(i * width % 64)
  }

  Cuts { first_words, last_words, skipped }
}

inline fn Cuts.numbers_in(self, window: [u8], width: Width) -> Row {
  require window.size == row_bytes
  proved require @suit(width)
  claim every i in 0..8 { result[i] == digit(window, width, i) }

  mask = (u64(1) << width) - 1
  var words = [u64(0); 8], row = [u64(0); 8]
  if width <= 8 {
    word = window.load_le64(0)
    for i in 0..8 {
      invariant every j in 0..i { row[j] == digit(window, width, j) }

      proof narrow_cut_is_digit(window, width, i, @skipped[i])
      row[i] = (word >> Int(@skipped[i] & 63)) & mask
    }
  } else {
    // If a number's first word is also its last, `high` adds nothing inside the mask.
    for i in 0..8 { words[i] = window.load_le64(8 * i) }
    for i in 0..8 {
      proof cut_is_digit(window, words, width, i, @first_words[i], @last_words[i], @skipped[i])
      low = words[Int(@first_words[i] & 7)] >> Int(@skipped[i] & 63)
      high = words[Int(@last_words[i] & 7)] <<% Int((64 - (@skipped[i] & 63)) & 63)
      row[i] = (low | high) & mask
    }
  }

  row
}

// Undoes `split`.
pub simd fn join(numbers: [u64], width: Width, edit bytes: [u8]) {
  require bytes.size % width == 0, numbers.size == bytes.size / width * group_size
  proved require every number in numbers { number >> width == 0 }
  claim every i in 0..numbers.size { numbers[i] == digit(bytes, width, i) }

  // Some bytes have these digits, and the rest of the proof shows that those are what's stored.
  spec goal = joined(numbers, width, bytes.size)
  proof joined_has_digits(numbers, width, bytes.size)

  // Narrow numbers are paired up until they have at least 32 bits.
  if width >= 32 {
    join_merged<1>(numbers, width, edit bytes, proof_only(goal))
  } else if width >= 16 {
    join_merged<2>(numbers, width, edit bytes, proof_only(goal))
  } else if width >= 8 {
    join_merged<4>(numbers, width, edit bytes, proof_only(goal))
  } else {
    join_merged<8>(numbers, width, edit bytes, proof_only(goal))
  }
}

// Merges `n` groups at a time into one, whose numbers are `n` times as wide, and stores that.
inline fn join_merged<n>(
  numbers: [u64],
  width: Width,
  edit bytes: [u8],
  goal: ProofOnly<List<u8>>,
) {
  require 32 <= n * width < 64
  proved require goal.size == bytes.size,
    numbers.size * width == 8 * goal.size,
    are_digits(numbers, goal, width)
  claim bytes == goal

  step = n * width
  layout = layouts[step - 32]
  proof layout_suits(layouts, step)

  // A whole row is stored each time, and the next overwrites its end.
  rows = max(bytes.size - row_bytes + step, 0) / step
  for i in 0..rows {
    part = numbers[i * n * group_size..][..n * group_size]
    edit window = bytes[i * step..][..row_bytes]
    proof part_has_digits(numbers, goal, width, i * n, part)
    store_merged<n>(part, width, layout, edit window, proof_only(goal[i * step..]))
  }

  // The last rows don't have room for that, and may be short of groups.
  for i in rows..bytes.size.ceil_div(step) {
    invariant bytes[..min(i * step, bytes.size)] == goal[..min(i * step, bytes.size)]

    part = numbers.chunk_up_to(i, n * group_size)
    var padded = [u64(0); 8 * group_size], window = [u8(0); row_bytes]
    padded[..part.size].copy_from(part)
    proof part_has_digits(numbers, goal, width, i * n, padded[..n * group_size])
    store_merged<n>(
      padded[..n * group_size],
      width,
      layout,
      edit window,
      proof_only(goal[i * step..]),
    )
    edit to = bytes.chunk_up_to(i, step)
    to.copy_from(window[..to.size])
  }
}

inline fn store_merged<n>(
  numbers: [u64],
  width: Width,
  layout: Layout,
  edit window: [u8],
  goal: ProofOnly<List<u8>>,
) {
  require numbers.size == n * group_size, 32 <= n * width < 64, window.size == row_bytes
  proved require layout.suits(n * width), are_digits(numbers, goal, width)
  claim window[..min(n * width, goal.size)] == goal[..min(n * width, goal.size)]

  merged = merge<n>(numbers, width, goal)
  words = layout.words_of(merged)
  for j in 0..8 {
    invariant every k in 0..j { window.load_le64(8 * k) == words[k] }

    window.store_le64(8 * j, words[j])
  }

  proof row_has_bytes(layout, merged, words, n * width, window, goal)
}

inline fn merge<n>(numbers: [u64], width: Width, goal: ProofOnly<List<u8>>) -> Row {
  require numbers.size == n * group_size, n * width < 64
  proved require are_digits(numbers, goal, width)
  claim are_digits(result, goal, n * width)

  var rows = [[u64(0); 8]; 8]
  for j in 0..n {
    for i in 0..8 { rows[j][i] = numbers[8 * j + i] }
  }

  if n >= 2 { pair_up(edit rows, n / 2, width, goal) }
  if n >= 4 { pair_up(edit rows, n / 4, 2 * width, goal) }
  if n >= 8 { pair_up(edit rows, n / 8, 4 * width, goal) }
  rows[0]
}

// Makes `count` groups out of twice as many, whose numbers are half as wide.
inline fn pair_up(edit rows: [Row; 8], count: Int, width: Int, goal: ProofOnly<List<u8>>) {
  require 0 <= count <= 4, 0 < width < 32
  proved require every j in 0..2 * count { is_group(rows[j], goal, width, j) }
  claim every j in 0..count { is_group(rows[j], goal, 2 * width, j) }

  for j in 0..count {
    invariant every k in 2 * j..2 * count { is_group(rows[k], goal, width, k) }

    var both = [u64(0); 16]
    for i in 0..8 { both[i] = rows[2 * j][i] }
    for i in 0..8 { both[8 + i] = rows[2 * j + 1][i] }
    prove every i in 0..8 {
      both[2 * i] | (both[2 * i + 1] <<% width) == digit(goal, 2 * width, 8 * j + i)
    } by {
      pair_is_digit(goal, width, 8 * j + i, both[2 * i], both[2 * i + 1])
    }

    var paired = [u64(0); 8]
    for i in 0..8 { paired[i] = both[2 * i] | (both[2 * i + 1] <<% width) }
    rows[j] = paired
  }
}

// Where each word of a row of bytes gets its bits. Numbers of at least 32 bits give it the end of
// one, and then the start of at most two more.
data Layout { first: Row, skipped: Row, later: [Source; 2] }

// The mask is all ones for a word that the number reaches, and otherwise 0.
data Source { number: Row, shift: Row, mask: Row }

inline fn Layout.words_of(self, numbers: Row) -> Row {
  claim every j in 0..8 { result[j] == @word_of(numbers, j) }

  var words = [u64(0); 8]
  for j in 0..8 {
    words[j] = numbers[Int(@first[j] & 7)] >> Int(@skipped[j] & 63)
  }

  @later[0].add_to(edit words, numbers)
  @later[1].add_to(edit words, numbers)
  words
}

inline fn Source.add_to(self, edit words: Row, numbers: Row) {
  claim every j in 0..8 { words[j] == (old words)[j] | @bits_of(numbers, j) }

  for j in 0..8 {
    bits = numbers[Int(@number[j] & 7)] <<% Int(@shift[j] & 63)
    words[j] |= bits & @mask[j]
  }
}

// There's one for each width from 32 to 63.
const layouts: Layouts = List.filled_by(32, i => make_layout(32 + i))

type Layouts = List<Layout> where it.size == 32 and every i in 0..32 { it[i].is_for(32 + i) }

fn make_layout(width: Int) -> Layout {
  unused = Source { number: [0; 8], shift: [0; 8], mask: [0; 8] }
  var layout = Layout { first: [0; 8], skipped: [0; 8], later: [unused; 2] }
  for j in 0..8 {
    first = 64 * j / width
    layout.first[j] = u64(first)
    layout.skipped[j] = u64(64 * j % width)
    for k, edit source in layout.later {
      shift = (first + 1 + k) * width - 64 * j
      if shift < 64 {
        source.number[j] = u64(first + 1 + k)
        source.shift[j] = u64(shift)
        source.mask[j] = u64.max_value()
      }
    }
  }

  layout
}
