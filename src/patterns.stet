// Finds the pattern of lit slots that has a given rank, and the rank of a given pattern.
//
// Bit i of a pattern is set if slot i is lit. The patterns with the same number of lit slots are
// ranked from 0 in numerical order. So if the lit slots are s1 < s2 < … < sk, the rank is
// C(s1, 1) + C(s2, 2) + … + C(sk, k). This is the combinatorial number system.
//
// Above half brightness, both directions work on the dark slots instead, since inverting every
// pattern just reverses their order. Whole batches go to the vector code in few_lit, many_lit and
// ranking. The code here does the rest, with one step for each lit slot.
part proofs/patterns

import masks
import cpu/simd512
import ./binomials { SparseCount, binomial, block_slots, choose }
import ./dimmer { Dimmer }
import ./few_lit { Few }
import ./many_lit
import ./numbering { is_rank, leads_to, nth_pattern, pattern_rank }
import ./ranking

const half = block_slots / 2

// Each step of a block waits for the one before, so this many blocks take their steps side by side.
const batch_size = 64

type Slot = u8 where it < block_slots

// Replaces each rank with the pattern that has that rank.
pub fn unrank_all(edit words: [u64], dimmer: Dimmer) {
  proved require every rank in words { is_rank(rank, dimmer) }
  claim every i in 0..words.size { words[i] == nth_pattern((old words)[i], dimmer) }
  claim every pattern in words { pattern.count_ones() == dimmer }

  prove every i in 0..words.size { nth_pattern(words[i], dimmer).count_ones() == dimmer } by {
    numbering.pattern_has_rank(words[i], dimmer)
  }

  if dimmer <= half {
    unrank_sparse(edit words, dimmer)
  } else {
    proof binomials.is_symmetric(block_slots, dimmer)
    prove every i in 0..words.size {
      nth_pattern(words[i], dimmer)
        == ~nth_pattern(binomial(block_slots, dimmer) - 1 - words[i], block_slots - dimmer)
    } by {
      opposite_rank_has_inverse(words[i], dimmer)
    }

    reverse_ranks(edit words, dimmer)
    unrank_sparse(edit words, block_slots - dimmer)
    invert(edit words)
  }
}

// Replaces each pattern with its rank, which is how many smaller patterns are just as bright.
pub fn rank_all(edit words: [u64], dimmer: Dimmer) {
  proved require every pattern in words { pattern.count_ones() == dimmer }
  claim every i in 0..words.size { words[i] == pattern_rank((old words)[i]) }

  if dimmer <= half {
    rank_sparse(edit words, dimmer)
  } else {
    prove every i in 0..words.size {
      (~words[i]).count_ones() == block_slots - dimmer
        and pattern_rank(words[i]) >= 0
        and pattern_rank(words[i]) + pattern_rank(~words[i]) == binomial(block_slots, dimmer) - 1
    } by {
      numbering.inverse_has_opposite_rank(words[i])
      numbering.rank_has_pattern(words[i])
    }

    invert(edit words)
    rank_sparse(edit words, block_slots - dimmer)
    reverse_ranks(edit words, dimmer)
  }
}

simd fn invert(edit patterns: [u64]) {
  claim every i in 0..patterns.size { patterns[i] == ~(old patterns)[i] }

  simd512.enable()
  for edit pattern in patterns { pattern = ~pattern }
}

simd fn reverse_ranks(edit ranks: [u64], dimmer: Dimmer) {
  proved require every rank in ranks { is_rank(rank, dimmer) }
  claim every i in 0..ranks.size {
    ranks[i] == binomial(block_slots, dimmer) - 1 - (old ranks)[i]
  }

  simd512.enable()
  last = choose(block_slots, dimmer) - 1

  // One check beforehand is several times quicker than a guard on each subtraction.
  if ranks.any(rank => rank > last) { panic("a rank has no pattern") }
  for edit rank in ranks { rank = last - rank }
}

fn rank_sparse(edit words: [u64], lit_count: SparseCount) {
  proved require every pattern in words { pattern.count_ones() == lit_count }
  claim every i in 0..words.size { words[i] == pattern_rank((old words)[i]) }

  batched = words.size.round_down(ranking.batch_size)
  ranking.rank_batches(edit words[..batched], lit_count)
  rank_singly(edit words[batched..], lit_count)
}

// This and unrank_singly are `simd` to get the processor's instructions for counting bits.
simd fn rank_singly(edit words: [u64], lit_count: SparseCount) {
  proved require every pattern in words { pattern.count_ones() == lit_count }
  claim every i in 0..words.size { words[i] == pattern_rank((old words)[i]) }

  for i in 0..words.size {
    invariant every j in 0..i { words[j] == pattern_rank((old words)[j]) }
    invariant every j in i..words.size { words[j] == (old words)[j] }

    words[i] = rank_one(words[i], lit_count)
  }
}

inline fn rank_one(pattern: u64, lit_count: SparseCount) -> u64 {
  proved require pattern.count_ones() == lit_count
  claim result == pattern_rank(pattern)

  var rank = u64(pattern.trailing_zeros()), rest = pattern
  proof ranking.first_lit_slot(pattern)
  for lit in 2..lit_count + 1 {
    proof ranking.next_lit_slot(pattern, lit, rest, rank)
    rest = masks.clear_first_set_bit(rest)
    rank += choose(rest.trailing_zeros(), lit)
  }

  proof ranking.last_lit_slot(pattern, rest, rank)
  rank
}

fn unrank_sparse(edit words: [u64], lit_count: SparseCount) {
  proved require every rank in words { is_rank(rank, lit_count) }
  claim every i in 0..words.size { words[i] == nth_pattern((old words)[i], lit_count) }

  var batched = 0
  if Few.of(lit_count) is some(few) {
    batched = words.size.round_down(few_lit.batch_size)
    few_lit.unrank_batches(edit words[..batched], few)
  } else {
    batched = words.size.round_down(many_lit.batch_size)
    unrank_and_mend(edit words[..batched], lit_count)
  }

  unrank_singly(edit words[batched..], lit_count)
}

fn unrank_and_mend(edit words: [u64], lit_count: SparseCount) {
  require words.size % many_lit.batch_size == 0
  proved require every rank in words { is_rank(rank, lit_count) }
  claim every i in 0..words.size { words[i] == nth_pattern((old words)[i], lit_count) }

  missed = many_lit.unrank_batches(edit words, lit_count)
  var mended = missed.map(at => words[at])
  unrank_singly(edit mended, lit_count)
  for done, at in missed {
    invariant every i in 0..words.size {
      missed[done..].has(i) or words[i] == nth_pattern((old words)[i], lit_count)
    }

    words[at] = mended[done]
  }
}

simd fn unrank_singly(edit words: [u64], lit_count: SparseCount) {
  proved require every rank in words { is_rank(rank, lit_count) }
  claim every i in 0..words.size { words[i] == nth_pattern((old words)[i], lit_count) }

  var start: Size = 0
  while start < words.size {
    end = min(start + batch_size, words.size)
    unrank_side_by_side(edit words[start..end], lit_count)
    start = end
  }
}

inline fn unrank_side_by_side(edit batch: [u64], lit_count: SparseCount) {
  require batch.size <= batch_size
  proved require every rank in batch { is_rank(rank, lit_count) }
  claim every i in 0..batch.size { batch[i] == nth_pattern((old batch)[i], lit_count) }

  var rests = [u64(0); batch_size]
  rests[..batch.size].copy_from(batch)
  batch.fill(0)
  for lit in reverse 1..lit_count + 1 {
    invariant every i in 0..batch.size {
      leads_to(batch[i], rests[i], lit - 1, nth_pattern((old batch)[i], lit_count))
    }

    for i in 0..batch.size {
      invariant every j in 0..i {
        leads_to(batch[j], rests[j], lit - 1, nth_pattern((old batch)[j], lit_count))
      }

      slot = highest_slot(rests[i], lit)
      proof lighting_keeps_goal(batch[i], rests[i], lit, slot)
      rests[i] -= choose(slot, lit)
      batch[i] |= u64(1) << slot
    }
  }

  proof numbering.darkness_has_rank_zero()
}

// Returns the highest lit slot of the pattern with this rank, which is the last slot for which
// C(slot, lit) <= rank. In place of a search, it looks up a guess that's right or one too low.
inline fn highest_slot(rank: u64, lit: SparseCount) -> Int {
  proved require is_rank(rank, lit)
  claim 0 <= result < block_slots and binomial(result, lit) <= rank < binomial(result + 1, lit)

  proof guess_is_close(guesses, rank, lit)
  guess = Int(guesses[lit - 1][bucket_of(rank)])
  guess + Int(choose(guess + 1, lit) <= rank)
}

// Ranks share a bucket if they have the same length and the same first six bits, so they differ by
// less than 1 part in 32. With two or more lit slots, each coefficient exceeds the one before by at
// least 1 part in 31, so a bucket holds at most one of them. With one lit slot the ranks are below
// 64, and each has a bucket to itself.
inline fn bucket_of(rank: u64) -> Int {
  dropped_bits = (rank | 32).bit_width() - 6
  32 * dropped_bits + Int(rank >> dropped_bits)
}

const bucket_count = 32 * (64 - 6) + 64  // This covers every u64.

fn lowest_rank_in(bucket: Int) -> u64 {
  if bucket < 32 { u64(bucket) } else { u64(32 + bucket % 32) << (bucket / 32 - 1) }
}

// For each count of lit slots, the highest slot of the lowest rank in each bucket.
const guesses: Guesses = make_guesses()

type Guesses = [[Slot; bucket_count]; half] where are_all_close(it)

fn make_guesses() -> [[Slot; bucket_count]; half] {
  var rows: [[Slot; bucket_count]; half] = [[0; bucket_count]; half]
  for lit in 1..=half {
    var slot = 0
    for bucket in 0..bucket_count {
      while slot + 1 < block_slots and choose(slot + 1, lit) <= lowest_rank_in(bucket) { slot += 1 }
      rows[lit - 1][bucket] = u8(slot)
    }
  }

  rows
}
