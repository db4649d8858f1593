part of ranking

// `rank` has the terms of the first `lit` lit slots, and `rest` begins at the last of those.
pub spec fn has_ranked(pattern: u64, lit: Int, rest: u64, rank: Int) -> Bool {
  opaque
  slot = rest.trailing_zeros()
  rest != 0
    and rest == pattern ^ low_slots(pattern, slot)
    and low_slots(pattern, slot + 1).count_ones() == lit
    and rank == pattern_rank(low_slots(pattern, slot + 1))
}

pub proof fn first_lit_slot(pattern: u64) {
  require pattern != 0
  claim has_ranked(pattern, 1, pattern, pattern.trailing_zeros())

  slot = pattern.trailing_zeros()
  prove slot < 64 and has_bit(pattern, slot) and low_slots(pattern, slot) == 0
  numbering.darkness_has_rank_zero()
  numbering.one_more_slot(pattern, slot)
  numbering.slot_adds_its_term(pattern, slot)
  binomials.one_lit_slot(slot)
  prove low_slots(pattern, slot).count_ones() == 0
  prove pattern_rank(low_slots(pattern, slot)) == 0
}

pub proof fn next_lit_slot(pattern: u64, lit: Int, rest: u64, rank: Int) {
  require has_ranked(pattern, lit - 1, rest, rank), lit <= pattern.count_ones()

  spec next = masks.clear_first_set_bit(rest)
  claim has_ranked(pattern, lit, next, rank + binomial(next.trailing_zeros(), lit))

  unfold has_ranked(pattern, lit - 1, rest, rank)
  done = low_slots(pattern, rest.trailing_zeros() + 1)
  slot = next.trailing_zeros()
  prove next == pattern ^ done
  prove next != 0
  prove slot < 64 and has_bit(pattern, slot) and low_slots(pattern, slot) == done
  numbering.one_more_slot(pattern, slot)
  numbering.slot_adds_its_term(pattern, slot)
  unfold has_ranked(pattern, lit, next, rank + binomial(slot, lit))
}

pub proof fn last_lit_slot(pattern: u64, rest: u64, rank: Int) {
  require has_ranked(pattern, pattern.count_ones(), rest, rank)
  claim rank == pattern_rank(pattern)

  numbering.lit_slots_split(pattern, rest.trailing_zeros() + 1)
}

fn adds_a_term_for_each_bit(terms: [[Term; 32 * 256]; 8]) -> Bool {
  every place in 0..8 {
    every lit_below in 0..32 { is_row_of_terms(terms[place], place, lit_below) }
  }
}

fn is_row_of_terms(terms: [Term; 32 * 256], place: Int, lit_below: Int) -> Bool {
  require 0 <= place < 8, 0 <= lit_below < 32

  terms[256 * lit_below] == 0 and every top in 0..8 {
    every low in 0..128 {
      low >= 1 << top
        or terms[256 * lit_below + low + (1 << top)]
          == terms[256 * lit_below + low]
            + choose(8 * place + top, lit_below + u64(low).count_ones() + 1)
    }
  }
}

proof fn term_in_row(terms: [Term; 32 * 256], place: Int, lit_below: Int, top: Int, low: Int) {
  require 0 <= place < 8, 0 <= lit_below < 32, 0 <= top < 8, 0 <= low < 128, low < 1 << top
  require is_row_of_terms(terms, place, lit_below)
  claim terms[256 * lit_below + low + (1 << top)]
    == terms[256 * lit_below + low]
      + binomial(8 * place + top, lit_below + u64(low).count_ones() + 1)
}

proof fn bits_add_their_terms(
  terms: [Term; 32 * 256],
  pattern: u64,
  place: Int,
  lit_below: Int,
  bits: Int,
) {
  require 0 <= place < 8, 0 <= lit_below < 32, 0 <= bits <= 8
  require lit_below == low_slots(pattern, 8 * place).count_ones(),
    is_row_of_terms(terms, place, lit_below)
  decreases bits

  spec low = low_slots(pattern >> (8 * place), bits)
  claim low < 1 << bits and low < 256
  claim low_slots(pattern, 8 * place + bits).count_ones() == lit_below + low.count_ones()
  claim pattern_rank(low_slots(pattern, 8 * place + bits))
    == pattern_rank(low_slots(pattern, 8 * place)) + terms[256 * lit_below + Int(low)]

  if bits == 0 {
    prove low == 0 and low.count_ones() == 0 and terms[256 * lit_below] == 0
  } else {
    top = bits - 1
    bits_add_their_terms(terms, pattern, place, lit_below, top)
    numbering.one_more_slot(pattern, 8 * place + top)
    numbering.one_more_slot(pattern >> (8 * place), top)
    numbering.slot_adds_its_term(pattern, 8 * place + top)
    lower = low_slots(pattern >> (8 * place), top)
    prove has_bit(pattern >> (8 * place), top) == has_bit(pattern, 8 * place + top)
    prove low == lower + if has_bit(pattern, 8 * place + top) { 1 << top } else { 0 }
    prove lower < 128 and u64(Int(lower)) == lower
    term_in_row(terms, place, lit_below, top, Int(lower))
    prove u64(Int(lower)).count_ones() == lower.count_ones()
  }
}

proof fn byte_adds_its_term(terms: [[Term; 32 * 256]; 8], pattern: u64, place: Int) {
  require adds_a_term_for_each_bit(terms), 0 <= place < 8, pattern.count_ones() <= 32

  spec below = low_slots(pattern, 8 * place)
  spec byte = (pattern >> (8 * place)) & 255
  claim pattern_rank(low_slots(pattern, 8 * place + 8))
    == pattern_rank(below) + terms[place][256 * (below.count_ones() % 32) + Int(byte)]

  numbering.lit_slots_split(pattern, 8 * place)
  prove is_row_of_terms(terms[place], place, below.count_ones() % 32)
  if below.count_ones() < 32 {
    bits_add_their_terms(terms[place], pattern, place, below.count_ones(), 8)
  } else {
    prove below == pattern
    prove byte == 0 and low_slots(pattern, 8 * place + 8) == below
  }
}
