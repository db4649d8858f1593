part of few_lit

fn lists_patterns(patterns: [u64], lit_count: Few) -> Bool {
  choose(block_slots, lit_count) <= u64(patterns.size) and every rank in 0..patterns.size {
    u64(rank) >= choose(block_slots, lit_count)
      or numbering.has_rank(patterns[rank], u64(rank), lit_count)
  }
}

proof fn lookups_are_right(rank: u64, lit_count: Few, twos: Pairs, threes: Triples) {
  require is_rank(rank, lit_count)
  claim if lit_count == 1 { u64(1) << Int(rank & 63) == nth_pattern(rank, 1) }
  claim if lit_count == 2 { twos[Int(rank & 0x7ff)] == nth_pattern(rank, 2) }
  claim if lit_count == 3 { threes[Int(rank & 0xffff)] == nth_pattern(rank, 3) }

  if lit_count == 1 {
    binomials.one_lit_slot(rank)
    numbering.highest_slot_is_lit(rank, 1, rank)
    numbering.darkness_has_rank_zero()
  }
}

proof fn ranks_fit(lit: Few) {
  claim binomial(block_slots - 1, lit) < 1 << 32 and binomial(block_slots, lit) < (1 << 33) - 1
}

// One more slot has been lit, which for a large rank is the block's last.
spec fn has_placed(before: u64, rank: Int, lit: Int, pattern: u64, rest: Int) -> Bool {
  last_term = binomial(block_slots - 1, lit)
  leads_to(pattern, rest, lit - 1, before | nth_pattern(rank, lit))
    and (rank < last_term or (pattern == before | (u64(1) << 63) and rest == rank - last_term))
}

proof fn excess_can_wait(rank: u64, lit: Few, pattern: u64, rest: u32) {
  spec fitting = min(rank, 0xffff_ffff)

  require is_rank(rank, lit), has_placed(0, fitting, lit, pattern, rest)

  claim leads_to(pattern, rest + (rank - fitting), lit - 1, nth_pattern(rank, lit))

  ranks_fit(lit)
  if rank > fitting { numbering.highest_slot_is_lit(rank, lit, 63) }
}

fn slot_after(moves: u8) -> Int { Int(moves.reverse_bits() >> 2) }

fn has_every_gap(gaps: [[[u32; 32]; 6]; 5]) -> Bool {
  every lit in 4..9 {
    every level in 0..6 {
      every moves in 0..32 {
        moves >= 1 << level
          or is_gap(gaps[lit - 4][level][moves], lit, slot_after(u8(moves)), 32 >> level)
      }
    }
  }
}

fn is_gap(gap: u32, lit: Int, slot: Int, step: Int) -> Bool {
  claim if result { gap == binomial(slot + step, lit) - binomial(slot, lit) }

  0 <= lit <= 8
    and 0 <= slot < 64
    and 0 <= step <= 64 - slot
    and i128(choose(slot + step, lit)) - i128(choose(slot, lit)) == i128(gap)
}

// The highest lit slot is among the `64 >> level` that start at the state's slot.
spec fn has_searched(rank: Int, lit: Int, level: Int, state: u32, rest: Int) -> Bool {
  opaque
  slot = Int(state >> 8)
  0 <= level <= 6
    and state & 255 < 1 << level
    and slot == slot_after(u8.wrap(state))
    and 0 <= rest
    and rest == rank - binomial(slot, lit)
    and rank < binomial(slot + (64 >> level), lit)
}

proof fn search_moves(gaps: SearchGaps, rank: Int, lit: Few, level: Int, state: u32, rest: u32) {
  require lit >= 4, 0 <= level < 6, has_searched(rank, lit, level, state, rest)

  spec gap = gaps[lit - 4][level][Int(state & 31)]
  spec moved = state | u32((1 << level) | ((32 >> level) << 8))
  claim if rest >= gap {
    has_searched(rank, lit, level + 1, moved, rest - gap)
  } else {
    has_searched(rank, lit, level + 1, state, rest)
  }

  slot = Int(state >> 8)
  prove state & 31 < 1 << level and u8(Int(state & 31)) == u8.wrap(state)
  prove is_gap(gap, lit, slot, 32 >> level)
  prove Int(moved >> 8) == slot + (32 >> level)
  prove moved & 255 < 1 << (level + 1)
  prove Int(moved >> 8) == slot_after(u8.wrap(moved))
  prove 64 >> (level + 1) == 32 >> level and 64 >> level == 2 * (32 >> level)
}

proof fn search_ends(pattern: u64, rank: Int, lit: Few, state: u32, rest: u32) {
  require has_searched(rank, lit, 6, state, rest)
  claim has_placed(pattern, rank, lit, pattern | (u64(1) << Int((state >> 8) & 63)), rest)

  slot = Int(state >> 8)
  prove 0 <= slot < 64 and slot == Int((state >> 8) & 63)
  numbering.highest_slot_is_lit(rank, lit, slot)
  if slot < 63 { binomials.grows_with_slots(slot + 1, 63, lit) }
  prove rank < binomial(63, lit) or slot == 63
  lit_slot = u64(1) << slot
  prove (pattern | lit_slot) | nth_pattern(rest, lit - 1)
    == pattern | (nth_pattern(rest, lit - 1) | lit_slot)
  prove leads_to(pattern | lit_slot, rest, lit - 1, pattern | nth_pattern(rank, lit))
}
