fn pattern_of(number: u64, dimmer: Dimmer) -> u64 {
  var words = [number]
  unrank_all(edit words, dimmer)
  words[0]
}

test "the first patterns with two lit slots" {
  var words: List<u64> = [0, 1, 2, 3, 4, 5]
  unrank_all(edit words, 2)
  expect words == [0b0011, 0b0101, 0b0110, 0b1001, 0b1010, 0b1100]
}

test "the first rank lights the first slots, and the last rank the last" {
  for dimmer in 1..block_slots {
    first = (u64(1) << dimmer) - 1
    last_rank = choose(block_slots, dimmer) - 1
    expect pattern_of(0, dimmer) == first and rank(first) == 0
    expect pattern_of(last_rank, dimmer) == first.reverse_bits()
    expect rank(first.reverse_bits()) == last_rank
  }
}

// This takes the meaning of a rank at its word, and uses no binomials.
test "a rank counts the smaller patterns with as many lit slots" {
  var seen = [u64(0); block_slots]
  for pattern in u64(1)..1 << 12 {
    lit = pattern.count_ones()
    expect rank(pattern) == seen[lit]
    expect pattern_of(seen[lit], lit) == pattern
    seen[lit] += 1
  }
}

test "ranking a pattern gives its number back" (number: u64, dimmer: Dimmer) {
  in_range = number % choose(block_slots, dimmer)
  pattern = pattern_of(in_range, dimmer)
  expect pattern.count_ones() == dimmer
  expect rank(pattern) == in_range
}
