import system { FakeDisk }

with Fs, Disk = FakeDisk.new()

test "a recording that's cut short as it's read is reported as changed" {
  Fs.files["light"] = List.filled(200_000, u8(1))
  var input = io.reader("light")
  _ = input.fill(block_bytes)
  Fs.files["light"] = List.filled(100_000, u8(1))
  expect read_blocks(input) fails io.Error { reason: :changed, .. }
}
