import random

fn pattern_of(number: u64, dimmer: Dimmer) -> u64 {
  var words = [number]
  unrank_all(edit words, dimmer)
  words[0]
}

fn rank_of(pattern: u64) -> u64 {
  var words = [pattern]
  rank_all(edit words, pattern.count_ones())
  words[0]
}

// The plain version visits every slot, and treats all settings alike.
fn plain_unrank(rank: u64, dimmer: Dimmer) -> u64 {
  var pattern = u64(0), rest = rank, unplaced: Int = dimmer
  for slot in reverse 0..block_slots {
    // This many patterns have all of the remaining lit slots below this one, and they come first.
    earlier = choose(slot, unplaced)
    if rest >= earlier {
      pattern |= u64(1) << slot
      rest -= earlier
      unplaced -= 1
    }
  }

  pattern
}

fn expect_same_as_plain(ranks: [u64], dimmer: Dimmer) {
  var words = copy ranks
  unrank_all(edit words, dimmer)
  expect words == ranks.map(rank => plain_unrank(rank, dimmer))
  rank_all(edit words, dimmer)
  expect words == ranks
}

// Only whole batches go through the vector code.
fn expect_same_in_batches(take ranks: List<u64>, dimmer: Dimmer) {
  ranks.grow_to(ranks.size.round_up(batch_size), 0)
  expect_same_as_plain(ranks, dimmer)
}

test "the first patterns with two lit slots" {
  var words: List<u64> = [0, 1, 2, 3, 4, 5]
  unrank_all(edit words, 2)
  expect words == [0b0011, 0b0101, 0b0110, 0b1001, 0b1010, 0b1100]
}

test "the first rank lights the first slots, and the last rank the last" {
  for dimmer in 1..block_slots {
    first = (u64(1) << dimmer) - 1
    last_rank = choose(block_slots, dimmer) - 1
    expect pattern_of(0, dimmer) == first and rank_of(first) == 0
    expect pattern_of(last_rank, dimmer) == first.reverse_bits()
    expect rank_of(first.reverse_bits()) == last_rank
  }
}

// This takes the meaning of a rank at its word, and uses no binomials.
test "a rank counts the smaller patterns with as many lit slots" {
  var seen = [u64(0); block_slots]
  for pattern in u64(1)..1 << 12 {
    lit = pattern.count_ones()
    expect rank_of(pattern) == seen[lit]
    expect pattern_of(seen[lit], lit) == pattern
    seen[lit] += 1
  }
}

test "ranking a pattern gives its number back" (number: u64, dimmer: Dimmer) {
  in_range = number % choose(block_slots, dimmer)
  pattern = pattern_of(in_range, dimmer)
  expect pattern.count_ones() == dimmer
  expect rank_of(pattern) == in_range
}

test "both directions match the plain version, wherever the highest slot changes" {
  for dimmer in 1..block_slots {
    var ranks = List<u64>()
    for slot in dimmer..block_slots {
      ranks.extend([choose(slot, dimmer) - 1, choose(slot, dimmer)])
    }

    expect_same_as_plain(ranks, dimmer)
    expect_same_in_batches(ranks + [choose(block_slots, dimmer) - 1], dimmer)
  }
}

test "both directions match the plain version, on ranks of every length" (
  seed: u32,
  dimmer: Dimmer,
) {
  var rng = random.new(seed)
  ranks = List.filled_by(
    2 * batch_size,
    i => (rng.next() % choose(block_slots, dimmer)) >> max(i - 68, 0),
  )
  expect_same_as_plain(ranks, dimmer)
}

// These ranks are the ones that many_lit's rounding is most likely to get wrong.
test "both directions match the plain version, just around where the upper half changes" {
  var rng = random.new(1)
  for dimmer in 9..=55 {
    var ranks = List<u64>()
    count = choose(block_slots, dimmer)
    for _ in 0..4 {
      upper = plain_unrank(rng.next() % count, dimmer) >> 32
      edge = rank_of((upper << 32) | ((u64(1) << (dimmer - upper.count_ones())) - 1))
      for distance in [u64(1), 2, 100, 1 << 10, 1 << 13, 1 << 15, 1 << 17, 1 << 18] {
        ranks.extend([(edge + distance - 1) % count, (edge + count - distance) % count])
      }
    }

    expect_same_in_batches(ranks, dimmer)
  }
}

test "both directions match the plain version, at the edges of a batch" {
  var rng = random.new(1)
  for dimmer in [1, 2, half, half + 1, 63] {
    for size in [0, 1, batch_size - 1, batch_size, 2 * batch_size + 1] {
      ranks = List.filled_by(size, _ => rng.next() % choose(block_slots, dimmer))
      expect_same_as_plain(ranks, dimmer)
    }
  }
}

// All of a bucket's ranks get the same guess, so if both of its ends are right, the rest are too.
test "the highest slot is right at both ends of every bucket" {
  for lit in 1..=half {
    last_rank = choose(block_slots, lit) - 1
    for bucket in 0..=bucket_of(last_rank) {
      for rank in [lowest_rank_in(bucket), min(lowest_rank_in(bucket + 1) - 1, last_rank)] {
        slot = highest_slot(rank, lit)
        expect bucket_of(rank) == bucket and choose(slot, lit) <= rank < choose(slot + 1, lit)
      }
    }
  }
}
