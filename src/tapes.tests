import random

test "a run's checksum is the one that reading it gives" {
  bytes = random.new(1).bytes(70_000)
  var tape = Tape.new()
  for part in bytes.chunks(each(60, mark_bytes, 5000)) { tape.add(part) }
  expect tape.bytes == bytes
  for start in [0, 1, mark_bytes - 1, mark_bytes, 3000] {
    for size in [0, 9, max_short_run, max_short_run + 1, 32_768, 65_535, bytes.size - start] {
      expect tape.checksum(start, start + size) == crc.crc64(0, bytes[start..][..size])
    }
  }
}

const xz = crc.Crc64.of(0xc96c_5795_d787_0f42)

test "a register is shifted as std shifts it, by any size" (register: u64, size: Size) {
  expect shifted(register, size) == xz.combine(register, 0, size)
}
