// Finds the pattern of lit slots that has a given rank, and the rank of a given pattern.
//
// Bit i of a pattern is set if slot i is lit. The patterns with the same number of lit slots are
// ranked from 0 in numerical order. So if the lit slots are s1 < s2 < … < sk, the rank is
// C(s1, 1) + C(s2, 2) + … + C(sk, k). This is the combinatorial number system.
//
// Above half brightness, both directions work on the dark slots instead, since inverting every
// pattern just reverses their order. Whole batches go to the vector code in few_lit, many_lit and
// ranking. The code here does the rest, with one step for each lit slot.
import cpu/simd512
import ./binomials { SparseCount, block_slots, choose }
import ./dimmer { Dimmer }
import ./few_lit { Few }
import ./many_lit
import ./ranking

const half = block_slots / 2

// Each step of a block waits for the one before, so this many blocks take their steps side by side.
const batch_size = 64

type Slot = u8 where it < block_slots

// Replaces each rank with the pattern that has that rank.
pub fn unrank_all(edit words: [u64], dimmer: Dimmer) {
  require every rank in words { rank < choose(block_slots, dimmer) }
  tested claim every pattern in words { pattern.count_ones() == dimmer }

  if dimmer <= half {
    unrank_sparse(edit words, dimmer)
  } else {
    reverse_ranks(edit words, dimmer)
    unrank_sparse(edit words, block_slots - dimmer)
    invert(edit words)
  }
}

// Replaces each pattern with its rank, which is how many smaller patterns are just as bright.
pub fn rank_all(edit words: [u64], dimmer: Dimmer) {
  proved require every pattern in words { pattern.count_ones() == dimmer }

  if dimmer <= half {
    rank_sparse(edit words, dimmer)
  } else {
    invert(edit words)
    rank_sparse(edit words, block_slots - dimmer)
    reverse_ranks(edit words, dimmer)
  }
}

simd fn invert(edit patterns: [u64]) {
  simd512.enable()
  for edit pattern in patterns { pattern = ~pattern }
}

simd fn reverse_ranks(edit ranks: [u64], dimmer: Dimmer) {
  simd512.enable()
  last = choose(block_slots, dimmer) - 1

  // One check beforehand is several times quicker than a guard on each subtraction.
  if ranks.any(rank => rank > last) { panic("a rank has no pattern") }
  for edit rank in ranks { rank = last - rank }
}

fn rank_sparse(edit words: [u64], lit_count: SparseCount) {
  batched = words.size.round_down(ranking.batch_size)
  ranking.rank_batches(edit words[..batched], lit_count)
  rank_singly(edit words[batched..], lit_count)
}

// This and unrank_singly are `simd` to get the processor's instructions for counting bits.
simd fn rank_singly(edit words: [u64], lit_count: SparseCount) {
  for edit word in words {
    var rank = u64(0), rest = word
    for lit in 1..=lit_count {
      rank += choose(rest.trailing_zeros(), lit)
      rest &= rest - 1
    }

    word = rank
  }
}

fn unrank_sparse(edit words: [u64], lit_count: SparseCount) {
  var batched = 0
  if Few.of(lit_count) is some(few) {
    batched = words.size.round_down(few_lit.batch_size)
    few_lit.unrank_batches(edit words[..batched], few)
  } else {
    batched = words.size.round_down(many_lit.batch_size)
    missed = many_lit.unrank_batches(edit words[..batched], lit_count)
    var mended = missed.map(at => words[at])
    unrank_singly(edit mended, lit_count)
    for i, at in missed { words[at] = mended[i] }
  }

  unrank_singly(edit words[batched..], lit_count)
}

simd fn unrank_singly(edit words: [u64], lit_count: SparseCount) {
  var rests = [u64(0); batch_size]
  for start in 0..words.size by batch_size {
    edit batch = words[start..min(start + batch_size, words.size)]
    rests[..batch.size].copy_from(batch)
    batch.fill(0)
    for lit in reverse 1..=lit_count {
      for i, edit pattern in batch {
        slot = highest_slot(rests[i], lit)
        rests[i] -= choose(slot, lit)
        pattern |= u64(1) << slot
      }
    }
  }
}

// Returns the highest lit slot of the pattern with this rank, which is the last slot for which
// C(slot, lit) <= rank. In place of a search, it looks up a guess that's right or one too low.
inline fn highest_slot(rank: u64, lit: SparseCount) -> Int {
  guess = Int(guesses[lit - 1][bucket_of(rank)])
  guess + Int(choose(guess + 1, lit) <= rank)
}

// Ranks share a bucket if they have the same length and the same first six bits, so they differ by
// less than 1 part in 32. With two or more lit slots, each coefficient exceeds the one before by at
// least 1 part in 31, so a bucket holds at most one of them. With one lit slot the ranks are below
// 64, and each has a bucket to itself.
inline fn bucket_of(rank: u64) -> Int {
  dropped_bits = (rank | 32).bit_width() - 6
  32 * dropped_bits + Int(rank >> dropped_bits)
}

const bucket_count = 32 * (64 - 6) + 64  // This covers every u64.

fn lowest_rank_in(bucket: Int) -> u64 {
  if bucket < 32 { u64(bucket) } else { u64(32 + bucket % 32) << (bucket / 32 - 1) }
}

// For each count of lit slots, the highest slot of the lowest rank in each bucket.
const guesses = make_guesses()

fn make_guesses() -> [[Slot; bucket_count]; half] {
  var rows: [[Slot; bucket_count]; half] = [[0; bucket_count]; half]
  for lit in 1..=half {
    var slot = 0
    for bucket in 0..bucket_count {
      while slot + 1 < block_slots and choose(slot + 1, lit) <= lowest_rank_in(bucket) { slot += 1 }
      rows[lit - 1][bucket] = u8(slot)
    }
  }

  rows
}
