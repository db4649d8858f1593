// Ranks patterns with vector instructions, one in each lane.
import masks
import cpu/simd
import ./binomials { SparseCount, block_slots, choose }

pub const batch_size = 32

// Up to this many lit slots, a lookup for each of them is quicker than one for each byte.
const max_few = 9

// Replaces each pattern with its rank. Each has to have `lit_count` lit slots.
pub simd fn rank_batches(edit words: [u64], lit_count: SparseCount) {
  require words.size % batch_size == 0

  simd.enable_gathers()
  for start in 0..words.size / batch_size {
    edit batch = words[start * batch_size..][..batch_size]
    if lit_count <= max_few {
      rank_by_lit_slots(edit batch, lit_count)
    } else {
      rank_by_bytes(edit batch)
    }
  }
}

inline fn rank_by_lit_slots(edit batch: [u64], lit_count: SparseCount) {
  require batch.size == batch_size

  var rests = [u64(0); batch_size], ranks = [u64(0); batch_size]
  for i in 0..batch_size { rests[i] = batch[i] }
  for i in 0..batch_size { ranks[i] = u64(rests[i].trailing_zeros()) }
  for lit in 2..=lit_count {
    for i in 0..batch_size {
      rests[i] = masks.clear_first_set_bit(rests[i])
      ranks[i] += choose(rests[i].trailing_zeros(), lit)
    }
  }

  for i in 0..batch_size { batch[i] = ranks[i] }
}

inline fn rank_by_bytes(edit batch: [u64]) {
  require batch.size == batch_size

  for i in 0..batch_size {
    pattern = batch[i]
    var rank = u64(0)
    for place in 0..8 {
      lit_below = (pattern & ((u64(1) << (8 * place)) - 1)).count_ones()

      // If all 32 lit slots are below it, the byte is 0, which adds nothing in any row.
      rank += byte_terms[place][256 * (lit_below % 32) + Int((pattern >> (8 * place)) & 255)]
    }

    batch[i] = rank
  }
}

// What a byte's lit slots add to a rank, by its place in the pattern, and then by how many slots
// are lit below it and its value.
const byte_terms = make_byte_terms()

type Term = u64 where it < 1 << 61

fn make_byte_terms() -> [[Term; 32 * 256]; 8] {
  var terms: [[Term; 32 * 256]; 8] = [[0; 32 * 256]; 8]
  for place in 0..block_slots / 8 {
    for lit_below in 0..32 {
      edit row = terms[place][256 * lit_below..][..256]
      for byte in 1..256 {
        top = byte.bit_width() - 1
        row[byte] = row[byte - (1 << top)] + choose(8 * place + top, lit_below + byte.count_ones())
      }
    }
  }

  terms
}
