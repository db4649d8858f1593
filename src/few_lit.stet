// Unranks patterns that have only a few lit slots, with vector instructions, one in each lane.
//
// It searches the table of binomials for each lit slot in turn, from the highest, and looks up the
// last three at once.
part proofs/few_lit

import cpu/simd
import ./binomials { binomial, block_slots, choose }
import ./numbering { is_rank, leads_to, nth_pattern }

pub const batch_size = 64

// With no more than this, every coefficient that's searched fits in a lane of 32 bits.
pub type Few = Int where 1 <= it <= 8

// A number for each block of a batch.
type Lanes = [u32; batch_size]

// Replaces each rank with the pattern that has that rank. Since there is one, the masks below drop
// no bits.
pub simd fn unrank_batches(edit words: [u64], lit_count: Few) {
  require words.size % batch_size == 0
  proved require every rank in words { is_rank(rank, lit_count) }
  claim every i in 0..words.size { words[i] == nth_pattern((old words)[i], lit_count) }

  simd.enable_gathers()
  for start in 0..words.size / batch_size {
    unrank_batch(edit words[start * batch_size..][..batch_size], lit_count)
  }
}

inline fn unrank_batch(edit batch: [u64], lit_count: Few) {
  require batch.size == batch_size
  proved require every rank in batch { is_rank(rank, lit_count) }
  claim every i in 0..batch_size { batch[i] == nth_pattern((old batch)[i], lit_count) }

  match lit_count {
    1 => look_up_batch<1>(edit batch)
    2 => look_up_batch<2>(edit batch)
    3 => look_up_batch<3>(edit batch)
    else => search(edit batch, lit_count)
  }
}

inline fn look_up_batch<lit_count>(edit batch: [u64]) {
  require batch.size == batch_size
  proved require every rank in batch { is_rank(rank, lit_count) }
  claim every i in 0..batch_size { batch[i] == nth_pattern((old batch)[i], lit_count) }

  for i in 0..batch_size {
    invariant every j in i..batch_size { batch[j] == (old batch)[j] }

    batch[i] = look_up(batch[i], lit_count)
  }
}

inline fn look_up(rank: u64, lit_count: Few) -> u64 {
  require lit_count <= 3
  proved require is_rank(rank, lit_count)
  claim result == nth_pattern(rank, lit_count)

  proof lookups_are_right(rank, lit_count, pairs, triples)
  match lit_count {
    1 => u64(1) << Int(rank & 63)
    2 => pairs[Int(rank & 0x7ff)]
    else => triples[Int(rank & 0xffff)]
  }
}

inline fn search(edit batch: [u64], lit_count: Few) {
  require batch.size == batch_size, lit_count >= 4
  proved require every rank in batch { is_rank(rank, lit_count) }
  claim every i in 0..batch_size { batch[i] == nth_pattern((old batch)[i], lit_count) }

  // With eight lit slots a rank can be a little over 32 bits. Its highest slot is then the block's
  // last, as for the largest u32, so the excess is set aside until that slot has been placed.
  var rests: Lanes = [0; batch_size], excess: Lanes = [0; batch_size]
  proof ranks_fit(lit_count)
  for i in 0..batch_size {
    invariant every j in 0..i {
      rests[j] == min(batch[j], 0xffff_ffff) and excess[j] == batch[j] - rests[j]
    }

    rank = batch[i]
    fitting = min(rank, 0xffff_ffff)
    rests[i] = u32(fitting)
    excess[i] = u32((rank - fitting) & 0xffff_ffff)
  }

  var patterns = [u64(0); batch_size]
  place_highest(lit_count, edit rests, edit patterns)
  prove every i in 0..batch_size {
    leads_to(patterns[i], rests[i] + excess[i], lit_count - 1, nth_pattern(batch[i], lit_count))
  } by {
    excess_can_wait(batch[i], lit_count, patterns[i], rests[i])
  }

  for i in 0..batch_size { rests[i] += excess[i] }

  for lit in reverse 4..lit_count {
    invariant every i in 0..batch_size {
      leads_to(patterns[i], rests[i], lit - 1, nth_pattern(batch[i], lit_count))
    }

    place_highest(lit, edit rests, edit patterns)
  }

  for i in 0..batch_size { batch[i] = u64(rests[i]) }
  for i in 0..batch_size {
    invariant every j in 0..i { batch[j] == nth_pattern((old batch)[j], lit_count) }
    invariant every j in i..batch_size { batch[j] == rests[j] }

    batch[i] = patterns[i] | look_up(batch[i], 3)
  }
}

// Lights the last slot for which C(slot, lit) <= rest, and subtracts that from the rest.
inline fn place_highest(lit: Few, edit rests: Lanes, edit patterns: [u64; batch_size]) {
  require lit >= 4
  proved require every rest in rests { is_rank(rest, lit) }
  claim every i in 0..batch_size {
    has_placed((old patterns)[i], (old rests)[i], lit, patterns[i], rests[i])
  }

  // A binary search moves up by 32 slots or stays, then by 16, and so on. The low byte of a state
  // has a bit for each level at which it moved, and the next byte has the slot that it has reached.
  var states: Lanes = [0; batch_size]
  prove every i in 0..batch_size { has_searched(rests[i], lit, 0, 0, rests[i]) }

  for level in 0..6 {
    invariant every i in 0..batch_size {
      has_searched((old rests)[i], lit, level, states[i], rests[i])
    }

    gaps = search_gaps[lit - 4][level]
    move = u32((1 << level) | ((32 >> level) << 8))
    for i in 0..batch_size {
      invariant every j in 0..i {
        has_searched((old rests)[j], lit, level + 1, states[j], rests[j])
      }

      proof search_moves(search_gaps, (old rests)[i], lit, level, states[i], rests[i])
      gap = gaps[Int(states[i] & 31)]
      moves = rests[i] >= gap
      rests[i] = if moves { rests[i] - gap } else { rests[i] }
      states[i] = if moves { states[i] | move } else { states[i] }
    }
  }

  for i in 0..batch_size {
    invariant every j in 0..i {
      has_placed((old patterns)[j], (old rests)[j], lit, patterns[j], rests[j])
    }

    proof search_ends(patterns[i], (old rests)[i], lit, states[i], rests[i])
    patterns[i] |= u64(1) << Int((states[i] >> 8) & 63)
  }
}

// How much the coefficient grows with a search's next move, for 4 to 8 lit slots, by the level and
// then by the moves so far.
const search_gaps: SearchGaps = make_search_gaps()

type SearchGaps = [[[u32; 32]; 6]; 5] where has_every_gap(it)

fn make_search_gaps() -> [[[u32; 32]; 6]; 5] {
  var gaps = [[[u32(0); 32]; 6]; 5]
  for lit in 4..=8 {
    for level in 0..6 {
      for moves in 0..1 << level {
        slot = Int(u8(moves).reverse_bits() >> 2)
        gaps[lit - 4][level][moves] = u32(choose(slot + (32 >> level), lit) - choose(slot, lit))
      }
    }
  }

  gaps
}

const pairs: Pairs = patterns_by_rank<0x800>(2)
const triples: Triples = patterns_by_rank<0x1_0000>(3)

type Pairs = [u64; 0x800] where lists_patterns(it, 2)
type Triples = [u64; 0x1_0000] where lists_patterns(it, 3)

// Lists all the patterns with this many lit slots, and then zeros.
fn patterns_by_rank<n>(lit_count: Few) -> [u64; n] {
  var patterns = [u64(0); n]
  patterns[0] = (u64(1) << lit_count) - 1
  for rank in 1..Int(choose(block_slots, lit_count)) {
    patterns[rank] = next_pattern(patterns[rank - 1])
  }

  patterns
}

// Moves the top of the lowest run of lit slots up by one, and the rest of that run to the bottom.
fn next_pattern(pattern: u64) -> u64 {
  start = pattern.trailing_zeros()
  carried = pattern + (u64(1) << start)
  carried | ((pattern & ~carried) >> (start + 1))
}
