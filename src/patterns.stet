// Finds the pattern of lit slots that has a given rank, and the rank of a given pattern.
//
// Bit i of a pattern is set if slot i is lit. The patterns with the same number of lit slots are
// ranked from 0 in numerical order. So if the lit slots are s1 < s2 < … < sk, the rank is
// C(s1, 1) + C(s2, 2) + … + C(sk, k). This is the combinatorial number system.
import ./binomials { block_slots, choose }
import ./dimmer { Dimmer }

// Replaces each rank with the pattern that has that rank.
pub fn unrank_all(edit words: [u64], dimmer: Dimmer) {
  require every rank in words { rank < choose(block_slots, dimmer) }
  tested claim every pattern in words { pattern.count_ones() == dimmer }

  for edit word in words { word = unrank(word, dimmer) }
}

fn unrank(rank: u64, dimmer: Dimmer) -> u64 {
  var pattern = u64(0), rest = rank, unplaced: Int = dimmer
  for slot in reverse 0..block_slots {
    // This many patterns have all of the remaining lit slots below this one, and they come first.
    earlier = choose(slot, unplaced)
    if rest >= earlier {
      pattern |= u64(1) << slot
      rest -= earlier
      unplaced -= 1
    }
  }

  pattern
}

// Returns how many smaller patterns have the same number of lit slots.
pub fn rank(pattern: u64) -> u64 {
  var total = u64(0), lit = 0
  for slot in 0..block_slots {
    if (pattern >> slot) & 1 == 1 {
      lit += 1
      total += choose(slot, lit)
    }
  }

  total
}
