// Ranks patterns with vector instructions, one in each lane.
part proofs/ranking

import masks
import cpu/simd
import ./binomials { SparseCount, binomial, block_slots, choose }
import ./numbering { low_slots, pattern_rank }

pub const batch_size = 32

// Up to this many lit slots, a lookup for each of them is quicker than one for each byte.
const max_few = 9

// Replaces each pattern with its rank.
pub simd fn rank_batches(edit words: [u64], lit_count: SparseCount) {
  require words.size % batch_size == 0
  proved require every pattern in words { pattern.count_ones() == lit_count }
  claim every i in 0..words.size { words[i] == pattern_rank((old words)[i]) }

  simd.enable_gathers()
  for start in 0..words.size / batch_size {
    invariant every i in 0..start * batch_size { words[i] == pattern_rank((old words)[i]) }
    invariant every i in start * batch_size..words.size { words[i] == (old words)[i] }

    edit batch = words[start * batch_size..][..batch_size]
    if lit_count <= max_few {
      rank_by_lit_slots(edit batch, lit_count)
    } else {
      rank_by_bytes(edit batch)
    }
  }

  prove words.size / batch_size * batch_size == words.size
}

inline fn rank_by_lit_slots(edit batch: [u64], lit_count: SparseCount) {
  require batch.size == batch_size
  proved require every pattern in batch { pattern.count_ones() == lit_count }
  claim every i in 0..batch_size { batch[i] == pattern_rank((old batch)[i]) }

  var rests = [u64(0); batch_size], ranks = [u64(0); batch_size]
  for i in 0..batch_size { rests[i] = batch[i] }
  for i in 0..batch_size { ranks[i] = u64(rests[i].trailing_zeros()) }
  prove every i in 0..batch_size { has_ranked(batch[i], 1, rests[i], ranks[i]) } by {
    first_lit_slot(batch[i])
  }

  for lit in 2..lit_count + 1 {
    invariant every i in 0..batch_size { has_ranked(batch[i], lit - 1, rests[i], ranks[i]) }

    for i in 0..batch_size {
      invariant every j in 0..i { has_ranked(batch[j], lit, rests[j], ranks[j]) }
      invariant every j in i..batch_size { has_ranked(batch[j], lit - 1, rests[j], ranks[j]) }

      proof next_lit_slot(batch[i], lit, rests[i], ranks[i])
      rests[i] = masks.clear_first_set_bit(rests[i])
      ranks[i] += choose(rests[i].trailing_zeros(), lit)
    }
  }

  prove every i in 0..batch_size { ranks[i] == pattern_rank(batch[i]) } by {
    last_lit_slot(batch[i], rests[i], ranks[i])
  }

  for i in 0..batch_size { batch[i] = ranks[i] }
}

inline fn rank_by_bytes(edit batch: [u64]) {
  require batch.size == batch_size
  proved require every pattern in batch { pattern.count_ones() <= 32 }
  claim every i in 0..batch_size { batch[i] == pattern_rank((old batch)[i]) }

  for i in 0..batch_size {
    invariant every j in 0..i { batch[j] == pattern_rank((old batch)[j]) }
    invariant every j in i..batch_size { batch[j] == (old batch)[j] }

    batch[i] = sum_of_byte_terms(batch[i])
  }
}

inline fn sum_of_byte_terms(pattern: u64) -> u64 {
  proved require pattern.count_ones() <= 32
  claim result == pattern_rank(pattern)

  var rank = u64(0)
  for place in 0..8 {
    invariant rank == pattern_rank(low_slots(pattern, 8 * place))

    lit_below = (pattern & ((u64(1) << (8 * place)) - 1)).count_ones()
    proof byte_adds_its_term(byte_terms, pattern, place)

    // If all 32 lit slots are below it, the byte is 0, which adds nothing in any row.
    rank += byte_terms[place][256 * (lit_below % 32) + Int((pattern >> (8 * place)) & 255)]
  }

  rank
}

// What a byte's lit slots add to a rank, by its place in the pattern, and then by how many slots
// are lit below it and its value.
const byte_terms: ByteTerms = make_byte_terms()

type ByteTerms = [[Term; 32 * 256]; 8] where adds_a_term_for_each_bit(it)

type Term = u64 where it < 1 << 61

fn make_byte_terms() -> [[Term; 32 * 256]; 8] {
  var terms: [[Term; 32 * 256]; 8] = [[0; 32 * 256]; 8]
  for place in 0..block_slots / 8 {
    for lit_below in 0..32 {
      edit row = terms[place][256 * lit_below..][..256]
      for byte in 1..256 {
        top = byte.bit_width() - 1
        row[byte] = row[byte - (1 << top)] + choose(8 * place + top, lit_below + byte.count_ones())
      }
    }
  }

  terms
}
