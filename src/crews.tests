test "a crew is at least one core, and no more than there are" (dimmer: Dimmer, spare_cores: u8) {
  core_count = 1 + Int(spare_cores)
  expect 1 <= for_pipe(dimmer, core_count) <= core_count
  expect 1 <= for_writing_file(dimmer, core_count) <= core_count
}

test "the two ends of a pipe share four cores" {
  expect for_pipe(32, 4) == 2 and for_pipe(1, 4) == 1
}
