// Each lemma here is about one lane. A quarter starts at slot `base`, and it's given a `rank` among
// the patterns with `lit` lit slots. `slots` of its sixteen are still to be decided.
part of many_lit

// The state has lit only slots that have been decided, and has counted each of those at most once.
spec fn is_state(state: Int, lit: Int, slots: Int) -> Bool {
  0 <= slots <= 16
    and 0 <= state < 1 << 24
    and lit - (16 - slots) <= state % 256 <= lit <= 32
    and low_slots(u64(state / 256), slots) == 0
}

spec fn lit_so_far(state: Int, base: Int) -> u64 {
  if 0 <= state < 1 << 24 and 0 <= base <= 48 { u64(state / 256) <<% base } else { 0 }
}

proof fn lighting_sets_slot(state: Int, lit: Int, base: Int, slot: QuarterSlot) {
  require is_state(state, lit, slot + 1), base == 16 or base == 32 or base == 48

  spec next = state + lighting(slot)
  claim is_state(state, lit, slot)
  claim if state % 256 >= 1 {
    is_state(next, lit, slot)
      and next % 256 == state % 256 - 1
      and lit_so_far(next, base) == lit_so_far(state, base) | (u64(1) << (base + slot))
  }

  pattern = u64(state / 256)
  lit_pattern = pattern | (u64(1) << slot)
  prove low_slots(pattern, slot) == 0 and low_slots(lit_pattern, slot) == 0
  prove lit_pattern == pattern + (1 << slot) and lit_pattern < 1 << 16
  prove lit_pattern <<% base == (pattern <<% base) | (u64(1) << (base + slot))
}

// The slots that the state has lit, and those that the rest will light, make up the rank's pattern.
spec fn is_on_course(rank: Int, lit: Int, base: Int, state: Int, rest: Int) -> Bool {
  lit_so_far(state, base) | nth_pattern(rest, state % 256) == nth_pattern(rank, lit)
}

spec fn has_descended(rank: Int, lit: Int, base: Int, slots: Int, state: Int, rest: Int) -> Bool {
  opaque
  is_state(state, lit, slots)
    and 0 <= rest < binomial(base + slots, state % 256)
    and is_on_course(rank, lit, base, state, rest)
}

proof fn descent_is_in_range(rank: Int, lit: Int, base: Int, slots: Int, state: Int, rest: Int) {
  require has_descended(rank, lit, base, slots, state, rest)
  claim 0 <= state < 1 << 24 and lit - (16 - slots) <= state % 256 <= lit <= 32
  claim 0 <= rest < binomial(base + slots, state % 256)
  claim u32(state) & 0xff == state % 256
}

proof fn descent_starts(rank: Int, lit: Int, base: Int) {
  require 0 <= lit <= 32, 0 <= base <= 48, 0 <= rank < binomial(base + 16, lit)
  claim has_descended(rank, lit, base, 16, lit, rank)
}

proof fn lighting_stays_on_course(
  rank: Int,
  lit: Int,
  base: Int,
  slot: QuarterSlot,
  state: Int,
  rest: Int,
) {
  spec term = binomial(base + slot, state % 256)

  require base == 16 or base == 32 or base == 48, is_state(state, lit, slot + 1)
  require term <= rest < binomial(base + slot + 1, state % 256),
    is_on_course(rank, lit, base, state, rest)

  claim state % 256 >= 1 and rest - term < binomial(base + slot, state % 256 - 1)
  claim is_on_course(rank, lit, base, state + lighting(slot), rest - term)

  numbering.highest_slot_is_lit(rest, state % 256, base + slot)
  lighting_sets_slot(state, lit, base, slot)
  lit_slot = u64(1) << (base + slot)
  lower = nth_pattern(rest - term, state % 256 - 1)
  prove (lit_so_far(state, base) | lit_slot) | lower == lit_so_far(state, base) | (lower | lit_slot)
  prove nth_pattern(rest - term, (state + lighting(slot)) % 256) == lower
}

proof fn descent_steps(rank: Int, lit: Int, base: Int, slot: QuarterSlot, state: Int, rest: Int) {
  require base == 16 or base == 48, has_descended(rank, lit, base, slot + 1, state, rest)

  spec term = binomial(base + slot, state % 256)
  claim if rest >= term {
    has_descended(rank, lit, base, slot, state + lighting(slot), rest - term)
  } else {
    has_descended(rank, lit, base, slot, state, rest)
  }

  lighting_sets_slot(state, lit, base, slot)
  if rest >= term { lighting_stays_on_course(rank, lit, base, slot, state, rest) }
}

// The plans, which the build checks

fn is_plan_for(plan: Plan, lit_count: SparseCount) -> Bool {
  every unplaced in 0..33 {
    unplaced > lit_count
      or (fits_coarsely(unplaced, plan.dropped_bits)
        and every slot in 0..16 { has_terms(plan, lit_count, slot, unplaced) })
  }
}

fn fits_coarsely(unplaced: binomials.Count, dropped: DroppedBits) -> Bool {
  claim if result { binomial(48, unplaced) <= 1 << (32 + dropped) }

  choose(48, unplaced) <= u64(1) << (32 + dropped)
}

fn has_terms(
  plan: Plan,
  lit_count: SparseCount,
  slot: QuarterSlot,
  unplaced: binomials.Count,
) -> Bool {
  claim if result and unplaced >= lit_count - 15 {
    plan.fourth_terms[slot][unplaced % 16] == binomial(48 + slot, unplaced)
  }

  claim if result and unplaced >= lit_count - 31 {
    plan.third_terms[slot][unplaced % 32] == binomial(32 + slot, unplaced) % (1 << 32)
      and 0
        <= scaled(plan.coarse_terms[slot][unplaced % 32], plan.dropped_bits)
          - binomial(32 + slot, unplaced)
        < 1 << plan.dropped_bits
  }

  term = choose(32 + slot, unplaced)
  rounded = u64(plan.coarse_terms[slot][unplaced % 32]) << plan.dropped_bits
  has_fourth = plan.fourth_terms[slot][unplaced % 16] == choose(48 + slot, unplaced)
  has_third = u64(plan.third_terms[slot][unplaced % 32]) == term % (u64(1) << 32)
    and term <= rounded
    and rounded - term < u64(1) << plan.dropped_bits
  (unplaced < lit_count - 15 or has_fourth) and (unplaced < lit_count - 31 or has_third)
}

spec fn suits(plan: Plan, lit_count: SparseCount) -> Bool {
  opaque
  is_plan_for(plan, lit_count)
}

proof fn plan_suits(all: Plans, lit_count: SparseCount) {
  claim suits(all[lit_count - 1], lit_count)
}

proof fn plan_has_terms(plan: Plan, lit_count: SparseCount, slot: QuarterSlot, unplaced: Int) {
  require suits(plan, lit_count), 0 <= unplaced <= lit_count
  claim has_terms(plan, lit_count, slot, unplaced) and fits_coarsely(unplaced, plan.dropped_bits)
}

// The fourth quarter

proof fn fourth_steps(
  plan: Plan,
  lit_count: SparseCount,
  rank: u64,
  slot: QuarterSlot,
  state: u64,
  rest: u64,
) {
  require suits(plan, lit_count), has_descended(rank, lit_count, 48, slot + 1, state, rest)

  spec term = plan.fourth_terms[slot][Int(state % 16)]
  claim if rest >= term {
    has_descended(rank, lit_count, 48, slot, state + lighting(slot), rest - term)
  } else {
    has_descended(rank, lit_count, 48, slot, state, rest)
  }

  plan_has_terms(plan, lit_count, slot, state % 256)
  prove term == binomial(48 + slot, state % 256)
  descent_steps(rank, lit_count, 48, slot, state, rest)
}

// The third quarter

spec fn scaled(coarse: Int, dropped: DroppedBits) -> Int { coarse * (1 << dropped) }

// The exact rest is a little above the coarse one, so its low 32 bits are enough to tell what it
// is.
spec fn exact_rest(coarse: u32, rest: u32, dropped: DroppedBits) -> Int {
  opaque
  scaled(coarse, dropped) + (rest - scaled(coarse, dropped)).floor_mod(1 << 32)
}

// Once a slot has been missed, the rest stays too large for the slots below.
spec fn is_exact_unless_missed(rank: Int, lit: Int, slots: Int, state: Int, rest: Int) -> Bool {
  opaque
  is_state(state, lit, slots)
    and 0 <= rest
    and (rest >= binomial(32 + slots, state % 256) or is_on_course(rank, lit, 32, state, rest))
}

proof fn exact_steps(rank: Int, lit: Int, slot: QuarterSlot, state: Int, rest: Int) {
  require is_exact_unless_missed(rank, lit, slot + 1, state, rest)

  spec term = binomial(32 + slot, state % 256)
  claim state >= 0 and lit - (15 - slot) <= state % 256 <= lit and rest >= 0
  claim is_exact_unless_missed(rank, lit, slot, state, rest)
  claim if rest >= term and state % 256 >= 1 {
    is_exact_unless_missed(rank, lit, slot, state + lighting(slot), rest - term)
      and (state + lighting(slot)) % 256 == state % 256 - 1
  }

  lighting_sets_slot(state, lit, 32, slot)
  if term <= rest < binomial(32 + slot + 1, state % 256) {
    lighting_stays_on_course(rank, lit, 32, slot, state, rest)
  }
}

// The coarse rest is always in range, and each slot leaves it at most one more rounding behind.
spec fn is_coarse(
  rank: Int,
  lit: Int,
  lit_count: Int,
  dropped: DroppedBits,
  slots: Int,
  state: Int,
  coarse: u32,
  rest: u32,
) -> Bool {
  opaque
  exact = exact_rest(coarse, rest, dropped)
  lit_count - 16 <= lit <= lit_count
    and is_exact_unless_missed(rank, lit, slots, state, exact)
    and exact % (1 << 32) == rest
    and 0 <= exact - scaled(coarse, dropped) < (17 - slots) * 8192
    and scaled(coarse, dropped) < binomial(32 + slots, state % 256)
}

proof fn coarse_starts(plan: Plan, lit_count: SparseCount, rank: u64, state: u32, rest: u64) {
  require suits(plan, lit_count), has_descended(rank, lit_count, 48, 0, state, rest)

  spec dropped = plan.dropped_bits
  spec coarse = u32.wrap(rest >> dropped)
  claim is_coarse(rest, state & 0xff, lit_count, dropped, 16, state & 0xff, coarse, u32.wrap(rest))

  lit = state & 0xff
  descent_is_in_range(rank, lit_count, 48, 0, state, rest)
  plan_has_terms(plan, lit_count, 0, lit)
  prove rest < 1 << (32 + dropped)
  prove 0 <= rest - scaled(coarse, dropped) < 8192 by { cases dropped }
  descent_starts(rest, lit, 32)
}

proof fn third_steps(
  plan: Plan,
  lit_count: SparseCount,
  rank: Int,
  lit: Int,
  slot: QuarterSlot,
  state: u32,
  coarse: u32,
  rest: u32,
) {
  spec dropped = plan.dropped_bits

  require suits(plan, lit_count),
    is_coarse(rank, lit, lit_count, dropped, slot + 1, state, coarse, rest)

  spec coarse_term = plan.coarse_terms[slot][Int(state % 32)]
  spec term = plan.third_terms[slot][Int(state % 32)]
  claim if coarse >= coarse_term {
    is_coarse(
      rank,
      lit,
      lit_count,
      dropped,
      slot,
      state + lighting(slot),
      coarse - coarse_term,
      rest -% term,
    )
  } else {
    is_coarse(rank, lit, lit_count, dropped, slot, state, coarse, rest)
  }

  unfold is_coarse(rank, lit, lit_count, dropped, slot + 1, state, coarse, rest)
  exact = exact_rest(coarse, rest, dropped)
  unplaced = Int(state % 256)
  exact_term = binomial(32 + slot, unplaced)
  exact_steps(rank, lit, slot, state, exact)
  prove term == exact_term % (1 << 32)
    and 0 <= scaled(coarse_term, dropped) - exact_term < 1 << dropped
  scaling_keeps_differences(coarse, coarse_term, dropped)
  if coarse >= coarse_term {
    binomials.edges_of_triangle(32 + slot, -1)
    prove unplaced >= 1 and exact >= exact_term
    prove (exact - exact_term) % (1 << 32) == rest -% term
  }
}

proof fn scaling_keeps_differences(a: Int, b: Int, dropped: DroppedBits) {
  claim scaled(a - b, dropped) == scaled(a, dropped) - scaled(b, dropped)
  claim if a >= b {
    scaled(a, dropped) >= scaled(b, dropped)
  } else {
    scaled(a, dropped) + (1 << dropped) <= scaled(b, dropped)
  }

  claim 1 << dropped <= 8192
}

fn are_terms_of(terms: [u32; 32], slot: binomials.Count) -> Bool {
  claim every unplaced in 0..32 {
    if result {
      terms[unplaced] == binomial(slot, unplaced) and terms[unplaced] < 1 << 30
    }
  }

  every unplaced in 0..32 {
    u64(terms[unplaced]) == choose(slot, unplaced) and terms[unplaced] < 1 << 30
  }
}

proof fn half_block_count(counts: HalfBlockCounts, state: Int) {
  require state >= 0, state % 256 <= 32
  claim counts[state % 32] == binomial(32, state % 256) and counts[state % 32] < 1 << 30

  prove state % 256 % 32 == state % 32

  binomials.edges_of_triangle(32, 32)
}

// By the end of the quarter, even a rest that has missed a slot fits in its lane.
proof fn rest_is_whole(
  counts: HalfBlockCounts,
  rank: Int,
  lit: Int,
  lit_count: Int,
  dropped: DroppedBits,
  state: u32,
  coarse: u32,
  rest: u32,
) {
  require is_coarse(rank, lit, lit_count, dropped, 0, state, coarse, rest)
  claim is_exact_unless_missed(rank, lit, 0, state, rest)
}

proof fn misses_are_found(counts: HalfBlockCounts, rank: Int, lit: Int, state: u32, rest: u32) {
  require is_exact_unless_missed(rank, lit, 0, state, rest)
  claim rest >= counts[Int(state % 32)] or has_descended(rank, lit, 32, 0, state, rest)

  half_block_count(counts, state)
}

// The lower half

// This says nothing of a lane that has missed. A full half starts with its first step taken.
spec fn is_in_second(rank: Int, lit: Int, slots: Int, state: Int, rest: Int) -> Bool {
  opaque
  not (0 <= lit <= 32 and 0 <= rank < binomial(32, lit))
    or (state % 256 < 32
      and has_descended(rank, lit, 16, if lit == 32 { min(slots, 15) } else { slots }, state, rest))
}

proof fn second_starts(rank: u32, lit: u32) {
  spec state = if lit == 32 { 32 + lighting(15) } else { lit }
  claim is_in_second(rank, lit, 16, state, rank)

  if lit <= 32 and rank < binomial(32, lit) {
    if lit == 32 { descent_steps(rank, 32, 16, 15, 32, rank) }
  }
}

proof fn second_steps(
  terms: SecondTerms,
  rank: Int,
  lit: Int,
  slot: QuarterSlot,
  state: u32,
  rest: u32,
) {
  require is_in_second(rank, lit, slot + 1, state, rest)

  spec term = terms[slot][Int(state % 32)]
  claim if rest >= term {
    is_in_second(rank, lit, slot, state + lighting(slot), rest - term)
  } else {
    is_in_second(rank, lit, slot, state, rest)
  }

  if 0 <= lit <= 32 and 0 <= rank < binomial(32, lit) {
    prove are_terms_of(terms[slot], 16 + slot)
    if lit < 32 or slot < 15 {
      descent_steps(rank, lit, 16, slot, state, rest)
      if rest >= term {
        descent_is_in_range(rank, lit, 16, slot, state + lighting(slot), rest - term)
      }
    }
  }
}

fn lists_every_quarter(patterns: [u32; 1 << 16]) -> Bool {
  every lit in 0..17 { lists_quarters(patterns, Int(quarter_starts[lit]), lit) }
}

fn lists_quarters(patterns: [u32; 1 << 16], start: Size, lit: binomials.Count) -> Bool {
  claim every rank in 0..binomial(16, lit) {
    if result {
      start + rank < 1 << 16 and patterns[start + rank] == nth_pattern(rank, lit)
    }
  }

  count = choose(16, lit)
  if count > 1 << 16 or start + Int(count) > 1 << 16 { return false }
  for rank in 0..Int(count) {
    if not numbering.has_rank(u64(patterns[start + rank]), u64(rank), lit) { return false }
  }

  true
}

spec fn is_first_quarter(pattern: u32, rank: Int, lit: Int) -> Bool {
  rank >= binomial(16, lit) or pattern == nth_pattern(rank, lit)
}

proof fn lookup_is_right(patterns: QuarterPatterns, state: u32, rest: u32) {
  spec at = quarter_starts[Int(state % 32)] + (rest & 0xffff)
  claim is_first_quarter(patterns[Int(at & 0xffff)], rest, state & 0xff)

  lit = Int(state & 0xff)
  binomials.edges_of_triangle(16, lit)
}

proof fn quarters_join(
  rank: Int,
  lit: Int,
  fourth: u32,
  fourth_rest: Int,
  third: u32,
  third_rest: Int,
  second: u32,
  second_rest: Int,
  first: u32,
) {
  require has_descended(rank, lit, 48, 0, fourth, fourth_rest)
  require has_descended(fourth_rest, fourth & 0xff, 32, 0, third, third_rest)
  require has_descended(third_rest, third & 0xff, 16, 0, second, second_rest)
  require first == nth_pattern(second_rest, second & 0xff)
  claim join_quarters(fourth, third, second, first) == nth_pattern(rank, lit)

  prove join_quarters(fourth, third, second, first)
    == lit_so_far(fourth, 48) | (lit_so_far(third, 32) | (lit_so_far(second, 16) | u64(first)))
}
