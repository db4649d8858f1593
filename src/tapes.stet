// Gives the CRC-64 of any run of some bytes, in about the same time however long the run is.
//
// A CRC is linear. The checksum of a + b is that of b, xor that of a after its register has been
// shifted once for each bit of b. So the checksums up to a run's two ends give the run's own.
part proofs/tapes

import crc { crc64_register, crc64_shift, crc64_shifts }

const mark_bytes = 1024

// Up to this size, it's quicker to read a run's bytes.
const max_short_run = 16 * 1024

// A mark is the checksum of the bytes so far. There's one at the start, and every `mark_bytes`.
pub type Tape { pub readonly bytes: List<u8>, marks: List<u64> }
  claim @marks.size == @bytes.size / mark_bytes + 1
  claim every i in 0..@marks.size { @marks[i] == crc.crc64_of(0, @bytes[..i * mark_bytes]) }

pub fn Tape.new() -> Tape {
  claim result.bytes.is_empty()

  Tape { bytes: [], marks: [0] }
}

pub fn Tape.add(edit self, more: [u8]) {
  claim @bytes == old @bytes + more

  @bytes.extend(more)
  for i in @marks.size - 1..@bytes.size / mark_bytes {
    invariant @marks.size == i + 1

    @marks.push(crc.crc64(@marks[i], @bytes[i * mark_bytes..(i + 1) * mark_bytes]))
  }
}

pub fn Tape.checksum(self, start: Size, end: Size) -> u64 {
  require start <= end <= @bytes.size
  claim result == crc.crc64_of(0, @bytes[start..end])

  if end - start <= max_short_run { return crc.crc64(0, @bytes[start..end]) }
  proof checksum_of_run(@bytes, start, end)
  @checksum_up_to(end) ^ shifted(@checksum_up_to(start), end - start)
}

fn Tape.checksum_up_to(self, end: Size) -> u64 {
  require end <= @bytes.size
  claim result == crc.crc64_of(0, @bytes[..end])

  mark = end / mark_bytes
  crc.crc64(@marks[mark], @bytes[mark * mark_bytes..end])
}

// A register is a polynomial whose highest bit is the constant term. A shift multiplies it by x.
const one = u64(1) << 63

inline fn shift(register: u64) -> u64 {
  claim result == crc64_shift(register)

  (register >> 1) ^ if register & 1 == 1 { 0xc96c_5795_d787_0f42 } else { 0 }
}

// Shifts a register once for each bit of `size` bytes, by repeated squaring. std's `Crc64.combine`
// does the same job, but claims nothing that a proof could use.
fn shifted(register: u64, size: Size) -> u64 {
  claim result == crc64_shifts(register, 8 * size)

  var factor = one
  for place in reverse 0..size.bit_width() {
    // The factor stands for the size's bits that are done, and squaring it doubles that.
    invariant factor == crc64_shifts(one, 8 * (size >> place))

    spec half = size >> (place + 1)
    prove size >> place == 2 * half + ((size >> place) & 1)
    proof shifts_add_up(one, 8 * half, 8 * half)
    factor = multiply(factor, factor, proof_only(8 * half))
    if (size >> place) & 1 == 1 {
      for bit in 0..8 {
        invariant factor == crc64_shifts(one, 16 * half + bit)

        factor = shift(factor)
      }
    }
  }

  multiply(register, factor, proof_only(8 * size))
}

// `shifts` is how many the factor stands for.
fn multiply(register: u64, factor: u64, shifts: ProofOnly<Int>) -> u64 {
  proved require shifts >= 0, factor == crc64_shifts(one, shifts)
  claim result == crc64_shifts(register, shifts)

  var product = u64(0)
  proof shifts_are_linear(0, 0, shifts)
  for place in 0..64 {
    invariant product == crc64_shifts(raised(register, place), shifts)

    proof multiplies_one_more(register, place, shifts)
    product = shift(product) ^ if (register >> place) & 1 == 1 { factor } else { 0 }
  }

  product
}
