// What a pattern's rank is. The proofs tie every way of ranking and unranking to these definitions,
// and the program runs none of them.
part proofs/numbering

import ./binomials { binomial, block_slots, choose }

// The pattern with every slot from `slots` up turned off.
pub spec fn low_slots(pattern: u64, slots: Int) -> u64 {
  if slots <= 0 { 0 } else if slots >= 64 { pattern } else { pattern & ((u64(1) << slots) - 1) }
}

// If the lit slots are s1 < s2 < …, this is C(s1, 1) + C(s2, 2) + ….
pub spec fn pattern_rank(pattern: u64) -> Int {
  opaque
  rank_below(pattern, block_slots)
}

spec fn rank_below(pattern: u64, slots: Int) -> Int {
  decreases slots

  if slots <= 0 { return 0 }
  term = binomial(slots - 1, low_slots(pattern, slots).count_ones())
  rank_below(pattern, slots - 1) + if has_bit(pattern, slots - 1) { term } else { 0 }
}

// Whether any pattern with this many lit slots has this rank.
pub spec fn is_rank(rank: Int, lit: Int) -> Bool { 0 <= rank < binomial(block_slots, lit) }

// The pattern that has this rank and this many lit slots, as `pattern_has_rank` shows.
pub spec fn nth_pattern(rank: Int, lit: Int) -> u64 {
  opaque
  nth_below(rank, lit, block_slots)
}

spec fn nth_below(rank: Int, lit: Int, slots: Int) -> u64 {
  require slots <= block_slots
  decreases slots

  if slots <= 0 { return 0 }
  term = binomial(slots - 1, lit)
  if rank < term { return nth_below(rank, lit, slots - 1) }
  nth_below(rank - term, lit - 1, slots - 1) | (u64(1) << (slots - 1))
}

// Every rank has a pattern with exactly the right number of lit slots, which gives the rank back.
pub proof fn pattern_has_rank(rank: Int, lit: Int) {
  require is_rank(rank, lit)
  claim nth_pattern(rank, lit).count_ones() == lit
  claim pattern_rank(nth_pattern(rank, lit)) == rank

  nth_below_has_rank(rank, lit, block_slots)
}

// No other pattern that's as bright has the same rank.
pub proof fn rank_has_pattern(pattern: u64) {
  claim is_rank(pattern_rank(pattern), pattern.count_ones())
  claim nth_pattern(pattern_rank(pattern), pattern.count_ones()) == pattern

  unfold pattern_rank(pattern)
  unfold nth_pattern(pattern_rank(pattern), pattern.count_ones())
  rank_below_has_pattern(pattern, block_slots)
}
