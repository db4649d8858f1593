// Unranks patterns that have many lit slots, with vector instructions, one in each lane.
//
// It goes down the slots from the last. With `unplaced` lit slots still to come, a slot is lit if
// the rank is at least C(slot, unplaced), and that term is then subtracted. A slot's terms fit in
// two of AVX-512's registers, so one shuffle looks them up for all the lanes.
//
// The rank shrinks as it goes, so each quarter of the block has its own way:
//
//   slots 48 to 63   in lanes of 64 bits
//   slots 32 to 47   in lanes of 32 bits, by the rank's leading bits, which can miss
//   slots 16 to 31   in lanes of 32 bits
//   slots 0 to 15    by one lookup
part proofs/many_lit

import masks
import cpu/simd
import ./binomials { SparseCount, binomial, choose }
import ./numbering { is_rank, low_slots, nth_pattern }

pub const batch_size = 64

// A number for each block of a batch.
type Lanes = [u32; batch_size]
type WideLanes = [u64; batch_size]

type QuarterSlot = Int where 0 <= it < 16

// A quarter's *state* has the count of unplaced slots in its low byte, and the quarter's pattern
// above that. So one addition lights a slot and counts it.
inline fn lighting(slot: QuarterSlot) -> u32 { (u32(0x100) << slot) - 1 }
inline fn pattern_in(state: u32) -> u32 { (state >> 8) & 0xffff }

// Replaces each rank with the pattern that has that rank. It leaves the ranks that it misses as
// they are, and returns their positions. That's at most a few in a thousand random ones.
pub simd fn unrank_batches(edit words: [u64], lit_count: SparseCount) -> List<Int> {
  require words.size % batch_size == 0
  proved require every rank in words { is_rank(rank, lit_count) }
  claim every at in result { 0 <= at < words.size and words[at] == (old words)[at] }
  claim every i in 0..words.size {
    result.has(i) or words[i] == nth_pattern((old words)[i], lit_count)
  }

  simd.enable_gathers()
  plan = plans[lit_count - 1]
  proof plan_suits(plans, lit_count)
  var missed = List<Int>()
  for start in 0..words.size / batch_size {
    invariant every at in missed {
      0 <= at < start * batch_size and words[at] == (old words)[at]
    }

    invariant every i in 0..start * batch_size {
      missed.has(i) or words[i] == nth_pattern((old words)[i], lit_count)
    }

    invariant every i in start * batch_size..words.size { words[i] == (old words)[i] }

    first = start * batch_size
    misses = unrank_batch(edit words[first..][..batch_size], lit_count, plan)
    list_misses(misses, first, edit missed)
  }

  missed
}

inline fn list_misses(misses: u64, first: Size, edit missed: List<Int>) {
  claim every at in missed { (old missed).has(at) or has_bit(misses, at - first) }
  claim every at in old missed { missed.has(at) }
  claim every at in first..first + batch_size { missed.has(at) or not has_bit(misses, at - first) }

  var rest = misses
  while rest != 0 {
    invariant every k in 0..64 { has_bit(misses, k) or not has_bit(rest, k) }
    invariant every at in first..first + batch_size {
      missed.has(at) or has_bit(rest, at - first) or not has_bit(misses, at - first)
    }

    missed.push(first + masks.first_set_bit(rest))
    rest = masks.clear_first_set_bit(rest)
  }
}

// Returns a bit for each rank that it missed.
inline fn unrank_batch(edit batch: [u64], lit_count: SparseCount, plan: Plan) -> u64 {
  require batch.size == batch_size
  proved require suits(plan, lit_count), every rank in batch { is_rank(rank, lit_count) }
  claim every i in 0..batch_size {
    batch[i]
      == if has_bit(result, i) { (old batch)[i] } else { nth_pattern((old batch)[i], lit_count) }
  }

  var ranks: WideLanes = [0; batch_size]
  for i in 0..batch_size { ranks[i] = batch[i] }

  fourth = place_fourth_quarter(lit_count, plan, edit ranks)
  var rests = low_halves(ranks, 0)
  coarse = low_halves(ranks, plan.dropped_bits)
  prove every i in 0..batch_size {
    is_coarse(
      ranks[i],
      fourth[i] & 0xff,
      lit_count,
      plan.dropped_bits,
      16,
      fourth[i] & 0xff,
      coarse[i],
      rests[i],
    )
  } by {
    coarse_starts(plan, lit_count, batch[i], fourth[i], ranks[i])
  }

  third =
    place_third_quarter(fourth, plan, coarse, edit rests, proof_only(ranks), proof_only(lit_count))
  misses = find_misses(third, rests)
  spec third_rests = rests
  prove every i in 0..batch_size {
    has_bit(misses, i) or has_descended(ranks[i], fourth[i] & 0xff, 32, 0, third[i], rests[i])
  } by {
    misses_are_found(half_block_counts, ranks[i], fourth[i] & 0xff, third[i], rests[i])
  }

  second = place_second_quarter(third, edit rests)
  first = look_up_first_quarter(second, rests)

  var patterns = [u64(0); batch_size]
  for i in 0..batch_size {
    invariant every j in 0..i {
      has_bit(misses, j) or patterns[j] == nth_pattern(batch[j], lit_count)
    }

    proof if not has_bit(misses, i) {
      descent_is_in_range(ranks[i], fourth[i] & 0xff, 32, 0, third[i], third_rests[i])
      descent_is_in_range(third_rests[i], third[i] & 0xff, 16, 0, second[i], rests[i])
      quarters_join(
        batch[i],
        lit_count,
        fourth[i],
        ranks[i],
        third[i],
        third_rests[i],
        second[i],
        rests[i],
        first[i],
      )
    }

    patterns[i] = join_quarters(fourth[i], third[i], second[i], first[i])
  }

  for i in 0..batch_size {
    batch[i] = if (misses >> i) & 1 == 1 { batch[i] } else { patterns[i] }
  }

  misses
}

inline fn join_quarters(fourth: u32, third: u32, second: u32, first_pattern: u32) -> u64 {
  high = (pattern_in(fourth) << 16) | pattern_in(third)
  low = (pattern_in(second) << 16) | first_pattern
  (u64(high) << 32) | u64(low)
}

// Returns the low 32 bits of each number, after a shift.
inline fn low_halves(numbers: WideLanes, shift: DroppedBits) -> Lanes {
  claim every i in 0..batch_size { result[i] == u32.wrap(numbers[i] >> shift) }

  var halves: Lanes = [0; batch_size]
  for i in 0..batch_size { halves[i] = u32.wrap(numbers[i] >> shift) }

  halves
}

inline fn place_fourth_quarter(lit_count: SparseCount, plan: Plan, edit ranks: WideLanes) -> Lanes {
  proved require suits(plan, lit_count), every rank in ranks { is_rank(rank, lit_count) }
  claim every i in 0..batch_size {
    has_descended((old ranks)[i], lit_count, 48, 0, result[i], ranks[i])
  }

  var states: WideLanes = [u64(lit_count); batch_size]

  for slot in reverse 0..16 {
    terms = plan.fourth_terms[slot]
    step = u64(lighting(slot))
    for i in 0..batch_size {
      invariant every j in 0..i {
        has_descended((old ranks)[j], lit_count, 48, slot, states[j], ranks[j])
      }

      invariant every j in i..batch_size {
        has_descended((old ranks)[j], lit_count, 48, slot + 1, states[j], ranks[j])
      }

      proof fourth_steps(plan, lit_count, (old ranks)[i], slot, states[i], ranks[i])
      term = terms[Int(states[i] % 16)]
      is_lit = ranks[i] >= term
      ranks[i] = if is_lit { ranks[i] - term } else { ranks[i] }
      states[i] = if is_lit { states[i] + step } else { states[i] }
    }
  }

  low_halves(states, 0)
}

// The ranks have up to 45 bits here. `coarse` has the leading 32, and decides which slots are lit.
// `rests` follows it exactly, modulo 2^32, which is all that's left by the end of the quarter.
//
// Coarse ranks are rounded down and coarse terms up, so a slot is never lit that shouldn't be. But
// one is missed if a rank is only just above its term.
inline fn place_third_quarter(
  before: Lanes,
  plan: Plan,
  take coarse: Lanes,
  edit rests: Lanes,
  ranks: ProofOnly<WideLanes>,
  lit_count: ProofOnly<SparseCount>,
) -> Lanes {
  spec dropped = plan.dropped_bits
  proved require suits(plan, lit_count),
    every i in 0..batch_size {
      is_coarse(
        ranks[i],
        before[i] & 0xff,
        lit_count,
        dropped,
        16,
        before[i] & 0xff,
        coarse[i],
        rests[i],
      )
    }

  claim every i in 0..batch_size {
    is_exact_unless_missed(ranks[i], before[i] & 0xff, 0, result[i], rests[i])
  }

  var states: Lanes = [0; batch_size]
  for i in 0..batch_size { states[i] = before[i] & 0xff }

  for slot in reverse 0..16 {
    invariant every i in 0..batch_size {
      is_coarse(
        ranks[i],
        before[i] & 0xff,
        lit_count,
        dropped,
        slot,
        states[i],
        coarse[i],
        rests[i],
      )
    }

    // Even in a lane that has missed, a state can't overflow. This spares each step a guard.
    invariant every state in states { state < (17 - slot) * (1 << 24) }

    coarse_terms = plan.coarse_terms[slot]
    terms = plan.third_terms[slot]
    step = lighting(slot)
    for i in 0..batch_size {
      invariant every j in 0..i {
        is_coarse(
          ranks[j],
          before[j] & 0xff,
          lit_count,
          dropped,
          slot,
          states[j],
          coarse[j],
          rests[j],
        )
      }

      // As above.
      invariant every j in 0..batch_size { states[j] < (16 - slot + Int(j < i)) * (1 << 24) }

      proof third_steps(
        plan,
        lit_count,
        ranks[i],
        before[i] & 0xff,
        slot,
        states[i],
        coarse[i],
        rests[i],
      )
      coarse_term = coarse_terms[Int(states[i] % 32)]
      term = terms[Int(states[i] % 32)]
      is_lit = coarse[i] >= coarse_term
      coarse[i] = if is_lit { coarse[i] - coarse_term } else { coarse[i] }
      rests[i] = if is_lit { rests[i] -% term } else { rests[i] }
      states[i] = if is_lit { states[i] + step } else { states[i] }
    }
  }

  prove every i in 0..batch_size {
    is_exact_unless_missed(ranks[i], before[i] & 0xff, 0, states[i], rests[i])
  } by {
    rest_is_whole(
      half_block_counts,
      ranks[i],
      before[i] & 0xff,
      lit_count,
      dropped,
      states[i],
      coarse[i],
      rests[i],
    )
  }

  states
}

// A missed slot leaves a rest that's too large for the 32 slots below. It's too large by less than
// the 17 roundings come to, so it still fits in its lane. A count of 32 is looked up as 0, and both
// have one pattern.
inline fn find_misses(states: Lanes, rests: Lanes) -> u64 {
  claim every i in 0..batch_size {
    has_bit(result, i) == (rests[i] >= half_block_counts[Int(states[i] % 32)])
  }

  counts = half_block_counts
  masks.bitmask_x64(i => rests[i] >= counts[Int(states[i] % 32)])
}

inline fn place_second_quarter(before: Lanes, edit rests: Lanes) -> Lanes {
  claim every i in 0..batch_size {
    is_in_second((old rests)[i], before[i] & 0xff, 0, result[i], rests[i])
  }

  // The terms stop at a count of 31. If all 32 slots are to be lit, this lights the first of them.
  var states: Lanes = [0; batch_size]
  for i in 0..batch_size {
    invariant every j in 0..i {
      is_in_second(rests[j], before[j] & 0xff, 16, states[j], rests[j])
    }

    unplaced = before[i] & 0xff
    proof second_starts(rests[i], unplaced)
    states[i] = if unplaced == 32 { 32 + lighting(15) } else { unplaced }
  }

  for slot in reverse 0..16 {
    invariant every i in 0..batch_size {
      is_in_second((old rests)[i], before[i] & 0xff, slot, states[i], rests[i])
    }

    // As in the third quarter, this spares each step a guard.
    invariant every state in states { state < (17 - slot) * (1 << 24) }

    terms = second_terms[slot]
    step = lighting(slot)
    for i in 0..batch_size {
      invariant every j in 0..i {
        is_in_second((old rests)[j], before[j] & 0xff, slot, states[j], rests[j])
      }

      // As above.
      invariant every j in 0..batch_size { states[j] < (16 - slot + Int(j < i)) * (1 << 24) }

      proof second_steps(second_terms, (old rests)[i], before[i] & 0xff, slot, states[i], rests[i])
      term = terms[Int(states[i] % 32)]
      is_lit = rests[i] >= term
      rests[i] = if is_lit { rests[i] - term } else { rests[i] }
      states[i] = if is_lit { states[i] + step } else { states[i] }
    }
  }

  states
}

// The masks only drop bits in lanes that have missed, whose patterns aren't used.
inline fn look_up_first_quarter(before: Lanes, rests: Lanes) -> Lanes {
  claim every i in 0..batch_size { is_first_quarter(result[i], rests[i], before[i] & 0xff) }

  starts = quarter_starts
  var patterns: Lanes = [0; batch_size]
  for i in 0..batch_size {
    invariant every j in 0..i { is_first_quarter(patterns[j], rests[j], before[j] & 0xff) }

    proof lookup_is_right(quarter_patterns, before[i], rests[i])
    at = starts[Int(before[i] % 32)] + (rests[i] & 0xffff)
    patterns[i] = quarter_patterns[Int(at & 0xffff)]
  }

  patterns
}

type DroppedBits = Int where 0 <= it <= 13

// The terms for the upper half of a block, which depend on its count of lit slots. Each row is a
// slot's. Only 16 or 32 counts of unplaced slots can occur there, so they're indexed modulo that.
data Plan {
  fourth_terms: [[u64; 16]; 16] = [[0; 16]; 16],
  third_terms: [[u32; 32]; 16] = [[0; 32]; 16],
  coarse_terms: [[u32; 32]; 16] = [[0; 32]; 16],
  dropped_bits: DroppedBits,
}

const plans: Plans = List.filled_by(32, i => make_plan(i + 1))

type Plans = List<Plan> where it.size == 32 and every i in 0..32 { is_plan_for(it[i], i + 1) }

fn make_plan(lit_count: SparseCount) -> Plan {
  largest_rank = choose(48, min(lit_count, 24))
  var plan = Plan { dropped_bits: max(largest_rank.bit_width() - 32, 0) }
  for slot in 0..16 {
    for unplaced in max(lit_count - 15, 0)..=lit_count {
      plan.fourth_terms[slot][unplaced % 16] = choose(48 + slot, unplaced)
    }

    for unplaced in max(lit_count - 31, 0)..=lit_count {
      term = choose(32 + slot, unplaced)
      plan.third_terms[slot][unplaced % 32] = u32.wrap(term)
      plan.coarse_terms[slot][unplaced % 32] = u32(term.ceil_div(u64(1) << plan.dropped_bits))
    }
  }

  plan
}

const half_block_counts: HalfBlockCounts = terms_of(32)
const second_terms: SecondTerms = List.filled_by(16, slot => terms_of(16 + slot))

type HalfBlockCounts = [u32; 32] where are_terms_of(it, 32)

type SecondTerms = List<[u32; 32]>
  where it.size == 16 and every slot in 0..16 { are_terms_of(it[slot], 16 + slot) }

fn terms_of(slot: Int) -> [u32; 32] {
  var terms = [u32(0); 32]
  for unplaced in 0..32 { terms[unplaced] = u32(choose(slot, unplaced)) }
  terms
}

// Every pattern of 16 slots, by its count of lit slots and then by its rank.
const quarter_patterns: QuarterPatterns = make_quarter_patterns()

type QuarterPatterns = [u32; 1 << 16] where lists_every_quarter(it)

// Where each count's patterns start in that table.
const quarter_starts = make_quarter_starts()

type Start = u32 where it <= 1 << 16

fn make_quarter_starts() -> [Start; 32] {
  var starts: [Start; 32] = [0; 32]
  for lit in 1..=16 { starts[lit] = starts[lit - 1] + u32(choose(16, lit - 1)) }
  starts
}

fn make_quarter_patterns() -> [u32; 1 << 16] {
  var patterns = [u32(0); 1 << 16], next = quarter_starts
  for pattern in u32(0)..1 << 16 {
    patterns[next[pattern.count_ones()]] = pattern
    next[pattern.count_ones()] += 1
  }

  patterns
}
