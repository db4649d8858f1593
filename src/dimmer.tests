test "the dimmer stops short of fully off and fully on" {
  expect Dimmer.of(0) is none and Dimmer.of(64) is none
  expect Dimmer.of(1) == 1 and Dimmer.of(63) == 63
}

test "a block carries most at half brightness" {
  expect [1, 2, 16, 32, 48, 63].map(dimmer => bits_per_block(dimmer)) == [6, 10, 48, 60, 48, 6]
}

test "every number has a pattern, and one more bit wouldn't fit" {
  for dimmer in 1..block_slots {
    numbers = u64(1) << bits_per_block(dimmer)
    expect numbers <= choose(block_slots, dimmer) < 2 * numbers
  }
}
