part of tapes

proof fn shifts_are_linear(a: u64, b: u64, n: Int) {
  decreases n
  claim crc64_shifts(a ^ b, n) == crc64_shifts(a, n) ^ crc64_shifts(b, n)
  claim crc64_shifts(0, n) == 0

  if n > 0 {
    shifts_are_linear(a, b, n - 1)
    shift_is_linear(crc64_shifts(a, n - 1), crc64_shifts(b, n - 1))
  }
}

proof fn shift_is_linear(a: u64, b: u64) {
  claim crc64_shift(a ^ b) == crc64_shift(a) ^ crc64_shift(b) by bits
}

proof fn shifts_add_up(register: u64, m: Int, n: Int) {
  require m >= 0, n >= 0
  decreases n
  claim crc64_shifts(crc64_shifts(register, m), n) == crc64_shifts(register, m + n)

  if n > 0 { shifts_add_up(register, m, n - 1) }
}

// The register's lowest `count` bits, moved to the top.
spec fn raised(register: u64, count: Int) -> u64 {
  if count <= 0 { 0 } else if count >= 64 { register } else { register <<% (64 - count) }
}

proof fn raises_one_more(register: u64, place: Int) {
  require 0 <= place < 64
  claim raised(register, place + 1)
    == crc64_shift(raised(register, place))
      ^ if (register >> place) & 1 == 1 { one } else { 0 } by bits
}

proof fn multiplies_one_more(register: u64, place: Int, n: Int) {
  require 0 <= place < 64, n >= 0

  spec term = if (register >> place) & 1 == 1 { crc64_shifts(one, n) } else { 0 }
  claim crc64_shifts(raised(register, place + 1), n)
    == crc64_shift(crc64_shifts(raised(register, place), n)) ^ term

  so_far = raised(register, place)
  raises_one_more(register, place)
  shifts_are_linear(crc64_shift(so_far), if (register >> place) & 1 == 1 { one } else { 0 }, n)
  shifts_add_up(so_far, 1, n)
}

proof fn start_is_shifted_through(a: u64, b: u64, bytes: [u8]) {
  decreases bytes.size
  claim crc64_register(a ^ b, bytes) == crc64_register(a, bytes) ^ crc64_shifts(b, 8 * bytes.size)

  if bytes.size > 0 {
    n = bytes.size - 1
    start_is_shifted_through(a, b, bytes[..n])
    (fed, moved) = (crc64_register(a, bytes[..n]), crc64_shifts(b, 8 * n))
    prove (fed ^ moved) ^ u64(bytes[n]) == (fed ^ u64(bytes[n])) ^ moved
    shifts_are_linear(fed ^ u64(bytes[n]), moved, 8)
    shifts_add_up(b, 8 * n, 8)
  }
}

proof fn checksum_of_run(bytes: [u8], start: Int, end: Int) {
  require 0 <= start <= end <= bytes.size

  spec before = crc.crc64_of(0, bytes[..start])
  claim crc.crc64_of(0, bytes[start..end])
    == crc.crc64_of(0, bytes[..end]) ^ crc64_shifts(before, 8 * (end - start))

  prove crc.crc64_of(before, bytes[start..end]) == crc.crc64_of(0, bytes[..end])
  start_is_shifted_through(~u64(0), before, bytes[start..end])
  prove ~u64(0) ^ before == ~before
}
