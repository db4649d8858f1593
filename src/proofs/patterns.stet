part of patterns

proof fn opposite_rank_has_inverse(rank: Int, lit: Int) {
  require is_rank(rank, lit)
  claim nth_pattern(rank, lit)
    == ~nth_pattern(binomial(block_slots, lit) - 1 - rank, block_slots - lit)

  numbering.pattern_has_rank(rank, lit)
  numbering.inverse_has_opposite_rank(nth_pattern(rank, lit))
  numbering.rank_has_pattern(~nth_pattern(rank, lit))
}

proof fn lighting_keeps_goal(pattern: u64, rank: Int, lit: Int, slot: Int) {
  require 0 <= slot < 64, binomial(slot, lit) <= rank < binomial(slot + 1, lit)

  spec rest = rank - binomial(slot, lit)
  claim leads_to(pattern | (u64(1) << slot), rest, lit - 1, pattern | nth_pattern(rank, lit))

  numbering.highest_slot_is_lit(rank, lit, slot)
  lit_slot = u64(1) << slot
  prove (pattern | lit_slot) | nth_pattern(rest, lit - 1)
    == pattern | (nth_pattern(rest, lit - 1) | lit_slot)
}

fn are_all_close(rows: [[Slot; bucket_count]; half]) -> Bool {
  every row in 0..half {
    every dropped in 0..59 {
      every leading in 0..64 {
        (dropped > 0 and leading < 32)
          or is_close(rows[row][32 * dropped + leading], row + 1, u64(leading), dropped)
      }
    }
  }
}

// Whether the guess is right or one too low, for each rank that has these leading bits.
fn is_close(guess: Slot, lit: SparseCount, leading: u64, dropped: Int) -> Bool {
  require leading < 64, 0 <= dropped < 59
  claim every rank: u64 {
    if result and rank >> dropped == leading {
      binomial(guess, lit) <= rank and (guess >= 62 or rank < binomial(guess + 2, lit))
    }
  }

  lowest = leading <<% dropped
  highest = lowest | ((u64(1) << dropped) - 1)
  prove every rank: u64 {
    if rank >> dropped == leading { lowest <= rank <= highest }
  }

  choose(guess, lit) <= lowest and (guess >= 62 or highest < choose(guess + 2, lit))
}

proof fn guess_is_close(rows: Guesses, rank: u64, lit: SparseCount) {
  spec guess = Int(rows[lit - 1][bucket_of(rank)])
  claim binomial(guess, lit) <= rank and (guess >= 62 or rank < binomial(guess + 2, lit))

  dropped = (rank | 32).bit_width() - 6
  leading = Int(rank >> dropped)
  prove 0 <= dropped < 59 and 0 <= leading < 64 and (dropped == 0 or leading >= 32)
  prove is_close(rows[lit - 1][32 * dropped + leading], lit, u64(leading), dropped)
}
