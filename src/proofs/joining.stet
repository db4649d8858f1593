part of packing

spec fn are_digits(numbers: [u64], bytes: [u8], width: Int) -> Bool {
  every i in 0..numbers.size { numbers[i] == digit(bytes, width, i) }
}

spec fn is_group(row: Row, bytes: [u8], width: Int, group: Int) -> Bool {
  every i in 0..8 { row[i] == digit(bytes, width, 8 * group + i) }
}

// The bytes that have these numbers as their digits, worked out a bit at a time.
spec fn joined(numbers: [u64], width: Width, size: Int) -> [u8] {
  opaque
  range_list(0, size).map(at => joined_byte(numbers, width, 8 * at))
}

spec fn joined_byte(numbers: [u64], width: Width, pos: Int) -> u8 {
  opaque
  joined_bit(numbers, width, pos)
    | (joined_bit(numbers, width, pos + 1) <<% 1)
    | (joined_bit(numbers, width, pos + 2) <<% 2)
    | (joined_bit(numbers, width, pos + 3) <<% 3)
    | (joined_bit(numbers, width, pos + 4) <<% 4)
    | (joined_bit(numbers, width, pos + 5) <<% 5)
    | (joined_bit(numbers, width, pos + 6) <<% 6)
    | (joined_bit(numbers, width, pos + 7) <<% 7)
}

spec fn joined_bit(numbers: [u64], width: Width, pos: Int) -> u8 {
  opaque

  claim result <= 1

  if numbers.get(pos / width) is some(number) and has_bit(number, pos % width) { 1 } else { 0 }
}

proof fn joined_has_bit(numbers: [u64], width: Width, size: Int, pos: Int) {
  require 0 <= pos < 8 * size
  claim bit_at(joined(numbers, width, size), pos) == joined_bit(numbers, width, pos)

  start = 8 * (pos / 8)
  byte = joined_byte(numbers, width, start)
  prove joined(numbers, width, size)[pos / 8] == byte
  unfold joined_byte(numbers, width, start)
}

proof fn joined_has_digits(numbers: [u64], width: Width, size: Int) {
  require size >= 0, size % width == 0, numbers.size == size / width * 8
  require every number in numbers { number >> width == 0 }

  spec bytes = joined(numbers, width, size)
  claim bytes.size == size
    and numbers.size * width == 8 * size
    and are_digits(numbers, bytes, width)

  prove every i in 0..numbers.size { numbers[i] == digit(bytes, width, i) } by {
    prove every k in 0..width {
      has_bit(numbers[i], k) == (bit_at(bytes, i * width + k) == 1)
    } by {
      joined_has_bit(numbers, width, size, i * width + k)
    }

    digits.field_is_digit(numbers[i], bytes, width, i)
  }
}

// `part` has the numbers from this group on, and zeros once they run out.
proof fn part_has_digits(numbers: [u64], bytes: [u8], width: Width, group: Int, part: [u64]) {
  require group >= 0, group * width <= bytes.size
  require numbers.size * width == 8 * bytes.size, are_digits(numbers, bytes, width)
  require every i in 0..part.size {
    part[i] == if 8 * group + i < numbers.size { numbers[8 * group + i] } else { 0 }
  }

  claim are_digits(part, bytes[group * width..], width)

  prove every i in 0..part.size { part[i] == digit(bytes[group * width..], width, i) } by {
    digits.digit_of_slice(bytes, width, group, bytes.size, i)
    if 8 * group + i >= numbers.size { digits.field_is_digit(0, bytes, width, 8 * group + i) }
  }
}

proof fn pair_is_digit(bytes: [u8], width: Int, i: Int, low: u64, high: u64) {
  require 0 < width < 32, low == digit(bytes, width, 2 * i), high == digit(bytes, width, 2 * i + 1)

  spec pair = low | (high <<% width)
  claim pair == digit(bytes, 2 * width, i)

  digits.digit_is_field(bytes, width, 2 * i)
  digits.digit_is_field(bytes, width, 2 * i + 1)

  digits.field_is_digit(pair, bytes, 2 * width, i)
}

spec fn Layout.word_of(self, numbers: Row, j: Int) -> u64 {
  require 0 <= j < 8

  start = numbers[Int(@first[j] & 7)] >> Int(@skipped[j] & 63)
  (start | @later[0].bits_of(numbers, j)) | @later[1].bits_of(numbers, j)
}

spec fn Source.bits_of(self, numbers: Row, j: Int) -> u64 {
  require 0 <= j < 8

  (numbers[Int(@number[j] & 7)] <<% Int(@shift[j] & 63)) & @mask[j]
}

fn Layout.is_for(self, width: Int) -> Bool {
  32 <= width < 64 and every j in 0..8 {
    @first[j] < 16
      and @skipped[j] < u64(width)
      and Int(@first[j]) * width + Int(@skipped[j]) == 64 * j
      and @later[0].starts_at(j, @first[j] + 1, u64(width) - @skipped[j])
      and @later[1].starts_at(j, @first[j] + 2, 2 * u64(width) - @skipped[j])
  }
}

fn Source.starts_at(self, j: Int, number: u64, shift: u64) -> Bool {
  require 0 <= j < 8

  if shift >= 64 { return @mask[j] == 0 }
  @number[j] == number and @shift[j] == shift and @mask[j] == u64.max_value()
}

spec fn Layout.suits(self, width: Int) -> Bool {
  opaque
  32 <= width < 64 and @is_for(width)
}

proof fn layout_suits(all: Layouts, width: Int) {
  require 32 <= width < 64
  claim all[width - 32].suits(width)
}

// A source gives a word the bits of one number, from `shift` up.
proof fn source_has_bit(
  source: Source,
  numbers: Row,
  bytes: [u8],
  width: Int,
  j: Int,
  number: u64,
  shift: u64,
  k: Int,
) {
  require 32 <= width < 64, are_digits(numbers, bytes, width), 0 <= j < 8, 0 <= k < 64
  require source.starts_at(j, number, shift),
    number * width == 64 * j + shift,
    64 * j + k < 8 * width
  claim has_bit(source.bits_of(numbers, j), k)
    == (shift <= k < shift + width and bit_at(bytes, 64 * j + k) == 1)

  if shift < 64 {
    word = numbers[Int(number & 7)]
    prove has_bit(source.bits_of(numbers, j), k) == has_bit(word, k - shift)
    if k >= shift { digits.digit_is_field(bytes, width, number) }
  }
}

proof fn word_has_bit(layout: Layout, numbers: Row, bytes: [u8], width: Int, j: Int, k: Int) {
  require layout.suits(width), are_digits(numbers, bytes, width)
  require 0 <= j < 8, 0 <= k < 64, 64 * j + k < 8 * width
  claim has_bit(layout.word_of(numbers, j), k) == (bit_at(bytes, 64 * j + k) == 1)

  first = layout.first[j]
  skipped = layout.skipped[j]
  source_has_bit(layout.later[0], numbers, bytes, width, j, first + 1, u64(width - skipped), k)
  source_has_bit(layout.later[1], numbers, bytes, width, j, first + 2, u64(2 * width - skipped), k)
  digits.digit_is_field(bytes, width, first)
}

proof fn row_has_bytes(
  layout: Layout,
  numbers: Row,
  words: Row,
  width: Int,
  window: [u8],
  bytes: [u8],
) {
  require 32 <= width < 64,
    layout.suits(width),
    are_digits(numbers, bytes, width),
    window.size == row_bytes
  require every j in 0..8 {
    window.load_le64(8 * j) == words[j] and words[j] == layout.word_of(numbers, j)
  }

  claim window[..min(width, bytes.size)] == bytes[..min(width, bytes.size)]

  prove every pos in 0..8 * width { bit_at(window, pos) == bit_at(bytes, pos) } by {
    word_has_bit(layout, numbers, bytes, width, pos / 64, pos % 64)
    low_bits.load_matches(window, 8 * (pos / 64))
  }

  digits.same_bits_are_same_bytes(window, bytes, min(width, bytes.size))
}
