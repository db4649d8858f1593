// Gives the CRC-64 of any run of some bytes, in about the same time however long the run is.
//
// A CRC is linear. The checksum of a + b is that of b, xor that of a after its register has been
// shifted once for each bit of b. So the checksums up to a run's two ends give the run's own.
import crc

const mark_bytes = 1024

// Up to this size, it's quicker to read a run's bytes.
const max_short_run = 16 * 1024

// A mark is the checksum of the bytes so far. There's one at the start, and every `mark_bytes`.
pub type Tape { pub readonly bytes: List<u8>, marks: List<u64> }

pub fn Tape.new() -> Tape { Tape { bytes: [], marks: [0] } }

pub fn Tape.add(edit self, more: [u8]) {
  @bytes.extend(more)
  for i in @marks.size - 1..@bytes.size / mark_bytes {
    @marks.push(crc.crc64(@marks[i], @bytes[i * mark_bytes..(i + 1) * mark_bytes]))
  }
}

pub fn Tape.checksum(self, start: Size, end: Size) -> u64 {
  require start <= end <= @bytes.size

  if end - start <= max_short_run { return crc.crc64(0, @bytes[start..end]) }
  @checksum_up_to(end) ^ multiply(@checksum_up_to(start), factor_for(end - start))
}

fn Tape.checksum_up_to(self, end: Size) -> u64 {
  require end <= @bytes.size

  mark = end / mark_bytes
  crc.crc64(@marks[mark], @bytes[mark * mark_bytes..end])
}

// A register is a polynomial whose highest bit is the constant term. A shift multiplies it by x.
const one = u64(1) << 63

inline fn shift(register: u64) -> u64 {
  (register >> 1) ^ if register & 1 == 1 { 0xc96c_5795_d787_0f42 } else { 0 }
}

// Multiplying by this shifts a register once for each bit of `size` bytes. std's `Crc64.combine`
// does the same job, but claims nothing that a proof could use.
fn factor_for(size: Size) -> u64 {
  var factor = one
  for place in reverse 0..size.bit_width() {
    factor = multiply(factor, factor)
    if (size >> place) & 1 == 1 {
      for _ in 0..8 { factor = shift(factor) }
    }
  }

  factor
}

fn multiply(register: u64, factor: u64) -> u64 {
  var product = u64(0)
  for place in 0..64 {
    product = shift(product) ^ if (register >> place) & 1 == 1 { factor } else { 0 }
  }

  product
}
