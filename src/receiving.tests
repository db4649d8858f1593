import random
import system { FakeDisk, FakeStdout }
import ./dimmer { Dimmer }
import ./whole

with Fs, Disk = FakeDisk.new()
with Stdout = FakeStdout.new()

fn hear_without_holding(light: [u8]) -> Hearing {
  Fs.files["light"] = light
  mark_from_file(LightFile.new(io.open("light"), light.size))
}

test "a story that isn't held is read again" {
  story = random.new(1).bytes(1000)
  hearing = hear_without_holding(whole.record(story, 32))
  expect hearing.bear.finish() == 32
  hearing.retell()
  expect Stdout.out == story
}

test "no changed part is told, even from a recording that's sound" {
  hearing = hear_without_holding(whole.record("Good night, moon.", 32))
  var damaged = whole.record("Good night, moon.", 32)
  damaged[20] ^= 1
  Fs.files["light"] = each(damaged, whole.record("Good night, room.", 32))
  expect hearing.retell() fails io.Error { reason: :changed, .. }
  expect Stdout.out.is_empty()
}

// A flaw makes the second bear return nothing, and the checksum of nothing is 0.
test "a part whose checksum is 0 isn't skipped when its light is damaged" {
  story = concat(["Good night, moon.", u64(0x1d84100504cd2827).le_bytes()])
  expect crc.crc64(0, story) == 0
  var light = whole.record(story, 32)
  hearing = hear_without_holding(light)
  light[20] ^= 1
  Fs.files["light"] = light
  expect hearing.retell() fails io.Error { reason: :changed, .. }
}

test "a recording that's cut short after it was accepted is reported as changed" {
  light = whole.record("Good night, moon.", 32)
  hearing = hear_without_holding(light)
  Fs.files["light"] = light[..20]
  expect hearing.retell() fails io.Error { reason: :changed, .. }
}

test "whatever becomes of an accepted recording, its story is told or it's reported as changed" (
  story: List<u8>,
  dimmer: Dimmer,
  kept: u16,
  ending: List<u8>,
) {
  light = whole.record(story, dimmer)
  hearing = hear_without_holding(light)
  Fs.files["light"] = light[..Int(kept) % (light.size + 1)] + ending
  hearing.retell() catch e {
    expect e is io.Error { reason: :changed, .. } and story.starts_with(Stdout.out)
    return
  }

  expect Stdout.out == story
}
