test "well-known coefficients" {
  expect choose(0, 0) == 1
  expect choose(5, 2) == 10
  expect choose(52, 5) == 2_598_960
  expect choose(64, 32) == 1_832_624_140_942_590_534
}

// The table is built by adding, so this multiplies.
test "every entry agrees with the product formula" {
  for slots in 0..=block_slots {
    var expected = i128(1)
    for lit in 0..=block_slots {
      expect i128(choose(slots, lit)) == expected
      expected = expected * (slots - lit) / (lit + 1)
    }
  }
}
