part of packing

spec fn is_cut(pos: Int, width: Int, first: u64, last: u64, skipped: u64) -> Bool {
  first == pos / 64 and last == (pos + width - 1) / 64 and skipped == pos % 64
}

spec fn Cuts.suit(self, width: Int) -> Bool {
  every i in 0..8 {
    is_cut(i * width, width, @first_words[i], @last_words[i], @skipped[i])
  }
}

proof fn narrow_cut_is_digit(window: [u8], width: Width, i: Int, skipped: u64) {
  require window.size == row_bytes, width <= 8, 0 <= i < 8, skipped == i * width % 64
  claim (window.load_le64(0) >> Int(skipped & 63)) & ((u64(1) << width) - 1)
    == digit(window, width, i)

  low_bits.load_matches(window, 0)
  low_bits.number_is_in_word(window, 0, i * width, width)
}

proof fn cut_is_digit(
  window: [u8],
  words: Row,
  width: Width,
  i: Int,
  first: u64,
  last: u64,
  skipped: u64,
) {
  require window.size == row_bytes, every j in 0..8 { words[j] == window.load_le64(8 * j) }
  require 0 <= i < 8, is_cut(i * width, width, first, last, skipped)

  spec low = words[Int(first & 7)]
  spec high = words[Int(last & 7)]
  spec cut = ((low >> Int(skipped & 63)) | (high <<% Int((64 - (skipped & 63)) & 63)))
    & ((u64(1) << width) - 1)
  claim cut == digit(window, width, i)

  low_bits.load_matches(window, 8 * first)
  low_bits.load_matches(window, 8 * last)

  digits.field_is_digit(cut, window, width, i)
}

proof fn copy_has_same_digits(bytes: [u8], width: Width, groups: Int, padded: [u8]) {
  require bytes.size % width == 0, 0 <= groups, groups * width <= bytes.size

  spec rest = bytes[groups * width..]

  require rest.size <= padded.size, padded[..rest.size] == rest

  claim every i in 8 * groups..8 * (bytes.size / width) {
    digit(padded, width, i - 8 * groups) == digit(bytes, width, i)
  }

  count = bytes.size / width - groups
  digits.digits_of_groups(bytes, width, groups, count)
  digits.digits_of_groups(padded, width, 0, count)
}
