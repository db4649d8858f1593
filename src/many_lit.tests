import random

// patterns.tests checks the patterns. They'd be right even if every rank were missed, but slow.
test "few random ranks are missed, and no blank ones" {
  var rng = random.new(1)
  for lit_count in 9..=32 {
    var words = List.filled_by(8 * batch_size, _ => rng.next() % choose(64, lit_count))
    expect unrank_batches(edit words, lit_count).size <= 5

    var blank = [u64(0); batch_size]
    expect unrank_batches(edit blank, lit_count).is_empty()
    expect blank == [(u64(1) << lit_count) - 1; batch_size]
  }
}

test "a rank that's only just above a term is missed, and left as it was" {
  var words = [u64(0); 2 * batch_size]
  words[70] = choose(40, 20)
  expect unrank_batches(edit words, 20) == [70]
  expect words[70] == choose(40, 20)
}
