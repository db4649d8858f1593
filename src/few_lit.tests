// A list of this many different patterns in rising order can only be all of them.
test "the tables list every pattern with two or three lit slots, in order" {
  for (lit_count, patterns) in [(2, pairs[..2016]), (3, triples[..41_664])] {
    expect u64(patterns.size) == choose(block_slots, lit_count)
    expect patterns.all(pattern => pattern.count_ones() == lit_count)
    for rank in 1..patterns.size { expect patterns[rank - 1] < patterns[rank] }
  }
}

test "ranks on both sides of 32 bits" {
  first = (u64(1) << 32) - 32
  var words = List.filled_by(batch_size, i => first + u64(i))
  unrank_batches(edit words, 8)
  for i in 1..batch_size { expect words[i] == next_pattern(words[i - 1]) }
}
