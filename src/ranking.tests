import random
import ./plain_light { plain_rank }

fn expect_same_as_plain(patterns: [u64], lit_count: SparseCount) {
  var words = copy patterns
  rank_batches(edit words, lit_count)
  expect words == patterns.map(pattern => plain_rank(pattern))
}

test "scattered lit slots are ranked as by the plain version" (lit_count: SparseCount, seed: u32) {
  var rng = random.new(seed)
  slots = List.filled_by(block_slots, slot => u64(1) << slot)
  patterns = List.filled_by(2 * batch_size, _ => rng.sample(slots, lit_count).sum())
  expect_same_as_plain(patterns, lit_count)
}

test "a solid run of lit slots is ranked as by the plain version, wherever it is" {
  for lit_count in 1..=32 {
    run = (u64(1) << lit_count) - 1
    expect_same_as_plain(List.filled_by(block_slots, shift => run.rotate_left(shift)), lit_count)
  }
}
