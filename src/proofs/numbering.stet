part of numbering

pub proof fn one_more_slot(pattern: u64, slot: Int) {
  require 0 <= slot < 64

  spec below = low_slots(pattern, slot)
  claim low_slots(pattern, slot + 1).count_ones()
    == below.count_ones() + Int(has_bit(pattern, slot))
  claim low_slots(pattern, slot + 1)
    == if has_bit(pattern, slot) { below | (u64(1) << slot) } else { below }
}

proof fn rank_below_has_pattern(pattern: u64, slots: Int) {
  require 0 <= slots <= 64

  spec lit = low_slots(pattern, slots).count_ones()
  claim 0 <= rank_below(pattern, slots) < binomial(slots, lit)
  claim nth_below(rank_below(pattern, slots), lit, slots) == low_slots(pattern, slots)

  if slots > 0 {
    rank_below_has_pattern(pattern, slots - 1)
    one_more_slot(pattern, slots - 1)
  }
}

proof fn high_slots_are_ignored(a: u64, b: u64, slots: Int) {
  require 0 <= slots <= 64, low_slots(a, slots) == low_slots(b, slots)
  claim rank_below(a, slots) == rank_below(b, slots)

  if slots > 0 {
    prove low_slots(a, slots - 1) == low_slots(b, slots - 1)
    prove has_bit(a, slots - 1) == has_bit(b, slots - 1)
    high_slots_are_ignored(a, b, slots - 1)
  }
}

proof fn nth_below_has_rank(rank: Int, lit: Int, slots: Int) {
  require 0 <= slots <= 64, 0 <= rank < binomial(slots, lit)

  spec pattern = nth_below(rank, lit, slots)
  claim low_slots(pattern, slots) == pattern
  claim pattern.count_ones() == lit
  claim rank_below(pattern, slots) == rank

  if slots > 0 {
    term = binomial(slots - 1, lit)
    one_more_slot(pattern, slots - 1)
    if rank >= term {
      nth_below_has_rank(rank - term, lit - 1, slots - 1)
      rest = nth_below(rank - term, lit - 1, slots - 1)
      prove low_slots(pattern, slots - 1) == rest and has_bit(pattern, slots - 1)
      high_slots_are_ignored(pattern, rest, slots - 1)
    } else {
      nth_below_has_rank(rank, lit, slots - 1)
    }
  }
}

proof fn small_rank_skips_slots(rank: Int, lit: Int, fewer: Int, more: Int) {
  require 0 <= fewer <= more <= 64, rank < binomial(fewer, lit)
  decreases more
  claim nth_below(rank, lit, more) == nth_below(rank, lit, fewer)

  if fewer < more {
    binomials.grows_with_slots(fewer, more - 1, lit)
    small_rank_skips_slots(rank, lit, fewer, more - 1)
  }
}

// A small rank's pattern lights only the first slots.
pub proof fn pattern_fits(rank: Int, lit: Int, slots: Int) {
  require 0 <= slots <= 64, 0 <= rank < binomial(slots, lit)
  claim low_slots(nth_pattern(rank, lit), slots) == nth_pattern(rank, lit)
  claim is_rank(rank, lit) and 0 <= lit <= slots

  unfold nth_pattern(rank, lit)
  small_rank_skips_slots(rank, lit, slots, 64)
  nth_below_has_rank(rank, lit, slots)
  binomials.grows_with_slots(slots, 64, lit)
  binomials.edges_of_triangle(slots, lit)
}

// The slots that have been lit, and those that the rest has yet to light, make up the goal.
pub spec fn leads_to(pattern: u64, rest: Int, unplaced: Int, goal: u64) -> Bool {
  is_rank(rest, unplaced) and pattern | nth_pattern(rest, unplaced) == goal
}

// The step that every way of unranking takes.
pub proof fn highest_slot_is_lit(rank: Int, lit: Int, slot: Int) {
  require 0 <= slot < 64, binomial(slot, lit) <= rank < binomial(slot + 1, lit)

  spec rest = rank - binomial(slot, lit)
  claim nth_pattern(rank, lit) == nth_pattern(rest, lit - 1) | (u64(1) << slot)
  claim rest < binomial(slot, lit - 1) and is_rank(rest, lit - 1) and lit >= 1

  pattern_fits(rest, lit - 1, slot)
  small_rank_skips_slots(rank, lit, slot + 1, 64)
  small_rank_skips_slots(rest, lit - 1, slot, 64)
}

proof fn dark_slots_add_nothing(pattern: u64, fewer: Int, more: Int) {
  require 0 <= fewer <= more <= 64, low_slots(pattern, fewer) == pattern
  decreases more
  claim rank_below(pattern, more) == rank_below(pattern, fewer)

  if fewer < more {
    prove not has_bit(pattern, more - 1)
    dark_slots_add_nothing(pattern, fewer, more - 1)
  }
}

proof fn rank_of_low_slots(pattern: u64, slots: Int) {
  require 0 <= slots <= 64

  spec low = low_slots(pattern, slots)
  claim pattern_rank(low) == rank_below(pattern, slots)

  dark_slots_add_nothing(low, slots, 64)
  high_slots_are_ignored(low, pattern, slots)
}

// The step that every way of ranking takes.
pub proof fn slot_adds_its_term(pattern: u64, slot: Int) {
  require 0 <= slot < 64

  spec below = low_slots(pattern, slot)
  spec term = if has_bit(pattern, slot) { binomial(slot, below.count_ones() + 1) } else { 0 }
  claim pattern_rank(low_slots(pattern, slot + 1)) == pattern_rank(below) + term

  one_more_slot(pattern, slot)
  rank_of_low_slots(pattern, slot)
  rank_of_low_slots(pattern, slot + 1)
}

pub proof fn darkness_has_rank_zero() {
  claim pattern_rank(0) == 0 and nth_pattern(0, 0) == 0
  claim binomial(block_slots, 0) == 1
}

proof fn inverse_below(pattern: u64, slots: Int) {
  require 0 <= slots <= 64

  spec lit = low_slots(pattern, slots).count_ones()
  claim low_slots(~pattern, slots).count_ones() == slots - lit
  claim rank_below(pattern, slots) + rank_below(~pattern, slots) == binomial(slots, lit) - 1

  if slots > 0 {
    inverse_below(pattern, slots - 1)
    one_more_slot(pattern, slots - 1)
    one_more_slot(~pattern, slots - 1)
    prove has_bit(~pattern, slots - 1) != has_bit(pattern, slots - 1)
    binomials.is_symmetric(slots - 1, lit - 1)
  }
}

// Inverting every pattern reverses their order.
pub proof fn inverse_has_opposite_rank(pattern: u64) {
  claim (~pattern).count_ones() == block_slots - pattern.count_ones()
  claim pattern_rank(pattern) + pattern_rank(~pattern)
    == binomial(block_slots, pattern.count_ones()) - 1

  inverse_below(pattern, 64)
}

// The build checks the tables of patterns with this.
pub fn has_rank(pattern: u64, rank: u64, lit: Int) -> Bool {
  claim if result { pattern == nth_pattern(rank, lit) }

  proof rank_has_pattern(pattern)
  pattern.count_ones() == lit and slow_rank(pattern) == rank
}

fn slow_rank(pattern: u64) -> u64 {
  claim result == pattern_rank(pattern)

  var rank = u64(0), lit = 0
  for slot in 0..block_slots {
    invariant lit == low_slots(pattern, slot).count_ones() and 0 <= lit <= slot

    proof one_more_slot(pattern, slot)
    proof slot_adds_its_term(pattern, slot)
    if (pattern >> slot) & 1 == 1 {
      lit += 1
      rank += choose(slot, lit)
    }
  }

  rank
}

// The first slots have no more lit than the whole block, and as many only if the rest are dark.
pub proof fn lit_slots_split(pattern: u64, slots: Int) {
  require 0 <= slots <= 64
  decreases 64 - slots

  spec low = low_slots(pattern, slots)
  claim low == pattern or low.count_ones() < pattern.count_ones()

  if slots < 64 {
    lit_slots_split(pattern, slots + 1)
    one_more_slot(pattern, slots)
  }
}
