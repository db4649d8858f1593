part of slots

// This checks `run_of` against std's account of which bit is where.
pub proof fn run_has_slots(light: [u8], start: Int, size: Int) {
  require start >= 0, size >= 0
  claim every i in 0..8 * size {
    bit_at(run_of(light, start, size), i) == bit_at(light, start + i)
  } by {
    byte_has_slot(light, start + 8 * (i / 8), i % 8)
  }
}

proof fn byte_has_slot(light: [u8], start: Int, i: Int) {
  require start >= 0, 0 <= i < 8
  claim Int(byte_from(light, start) >> i) % 2 == bit_at(light, start + i)

  pair_has_bit(light.get(start / 8) else 0, light.get(start / 8 + 1) else 0, start % 8, i)
}

proof fn pair_has_bit(low: u8, high: u8, skipped: Int, i: Int) {
  require 0 <= skipped < 8, 0 <= i < 8
  claim (straddling(low, high, skipped) >> i) % 2
    == if skipped + i < 8 {
      (low >> (skipped + i)) % 2
    } else {
      (high >> (skipped + i - 8)) % 2
    } by bits
}

// The block that begins at this slot.
pub spec fn block_at_slot(light: [u8], start: Int) -> u64 {
  opaque
  run_of(light, start, block_bytes).load_le64(0)
}

pub proof fn run_has_block(light: [u8], start: Int, size: Int, i: Int) {
  require 0 <= i < size / block_bytes
  claim recording.block_at(run_of(light, start, size), i)
    == block_at_slot(light, start + i * block_slots)
}

proof fn block_straddles_bytes(light: [u8], at: Int, skipped: Int) {
  require 0 <= at, at + block_bytes <= light.size, 0 <= skipped < 8

  spec low = light.load_le64(at)
  spec high = u64(light.get(at + block_bytes) else 0)
  claim block_at_slot(light, 8 * at + skipped)
    == if skipped == 0 { low } else { (low >> skipped) | (high <<% (block_slots - skipped)) }

  run = run_of(light, 8 * at + skipped, 8)

  words_straddle(run, light[at..at + 8], light.get(at + 8) else 0, skipped)
}

proof fn words_straddle(run: [u8], low: [u8], high: u8, skipped: Int) {
  require run.size == 8, low.size == 8, 0 <= skipped < 8
  require every i in 0..7 { run[i] == straddling(low[i], low[i + 1], skipped) }
  require run[7] == straddling(low[7], high, skipped)
  claim run.load_le64(0)
      == if skipped == 0 {
        low.load_le64(0)
      } else {
        (low.load_le64(0) >> skipped) | (u64(high) <<% (block_slots - skipped))
      } by {
    cases skipped
  }
}

// Whether the slots from `start` to `end` are whole groups, which carry these bytes.
pub spec fn run_carries(light: [u8], start: Int, end: Int, dimmer: Dimmer, bytes: [u8]) -> Bool {
  0 <= start <= end <= 8 * light.size
    and (end - start) % group_slots == 0
    and carries(run_of(light, start, (end - start) / 8), dimmer, bytes)
}

pub proof fn run_has_size(light: [u8], start: Int, end: Int, dimmer: Dimmer, bytes: [u8]) {
  require run_carries(light, start, end, dimmer, bytes)
  claim bytes.size == (end - start) / group_slots * bits_per_block(dimmer)
}

pub proof fn runs_join(
  light: [u8],
  start: Int,
  middle: Int,
  end: Int,
  dimmer: Dimmer,
  first: [u8],
  second: [u8],
) {
  require run_carries(light, start, middle, dimmer, first),
    run_carries(light, middle, end, dimmer, second)
  claim run_carries(light, start, end, dimmer, first + second)

  (a, b) = (run_of(light, start, (middle - start) / 8), run_of(light, middle, (end - middle) / 8))
  prove a + b == run_of(light, start, (end - start) / 8)
  recording.light_joins(a, first, b, second, dimmer)
}

// Groups `from` to `to` of a run carry the same part of its bytes.
pub proof fn run_splits(
  light: [u8],
  start: Int,
  end: Int,
  dimmer: Dimmer,
  bytes: [u8],
  from: Int,
  to: Int,
) {
  require run_carries(light, start, end, dimmer, bytes),
    0 <= from <= to <= (end - start) / group_slots

  spec width = bits_per_block(dimmer)
  claim 0 <= from * width <= to * width <= bytes.size
  claim run_carries(
    light,
    start + from * group_slots,
    start + to * group_slots,
    dimmer,
    bytes[from * width..to * width],
  )

  size = (end - start) / 8
  recording.light_splits(run_of(light, start, size), dimmer, bytes, from, to)
}
