import random

// A round trip would still pass if split and join shared a mistake, so this goes a bit at a time.
fn plain_split(bytes: [u8], width: Width) -> List<u64> {
  var numbers = List.filled(bytes.size * 8 / width, u64(0))
  for bit in 0..bytes.size * 8 {
    if (bytes[bit / 8] >> (bit % 8)) & 1 == 1 { numbers[bit / width] |= u64(1) << (bit % width) }
  }

  numbers
}

test "the lowest bits come first" {
  var numbers = [u64(0); 8]
  split([0b10_000001, 0b0011_0000, 0b111111_00, 0, 0, 0b000001_00], 6, edit numbers)
  expect numbers == [1, 2, 3, 63, 0, 0, 0, 1]
}

test "split matches a plain version, and join undoes it, at every width" {
  var rng = random.new(1)
  for width in 6..=60 {
    for groups in [0, 1, 2, 9, 16, 27] {
      for bytes in [rng.bytes(groups * width), List.filled(groups * width, u8(255))] {
        var numbers = List.filled(groups * 8, u64(7))
        split(bytes, width, edit numbers)
        expect numbers == plain_split(bytes, width)

        var joined = List.filled(bytes.size, u8(7))
        join(numbers, width, edit joined)
        expect joined == bytes
      }
    }
  }
}
