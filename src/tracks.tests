import random
import ./lamp

const width = 60

// 6,000 groups at half brightness, and the bytes that they carry.
fn long_light() -> (List<u8>, List<u8>) {
  bytes = random.new(1).bytes(6000 * width)
  var light = List<u8>()
  lamp.blink(bytes, 32, edit light)
  (light, bytes)
}

test "a track reaches right up to a flaw, wherever its strides fall" {
  (clean, bytes) = long_light()
  flawed = each(0, 1, 2, 100, 300)
  var light = copy clean, track = Track.new(0, 32), scratch = Scratch.new()
  light[flawed * group_bytes + 20] ^= 1
  expect track.reach(light, flawed * width, edit scratch)
  expect not track.reach(light, flawed * width + 1, edit scratch)
  expect track.tape.bytes == bytes[..flawed * width]
}

test "a track keeps what's ahead, and lets go of what's long gone by" {
  (light, bytes) = long_light()
  var track = Track.new(0, 32), scratch = Scratch.new()
  expect track.reach(light, bytes.size, edit scratch)
  expect not track.reach(light, bytes.size + 1, edit scratch)
  expect track.move_to(1000 * group_slots, 32) == 1000 * width and track.tape.bytes == bytes
  expect track.move_to(5000 * group_slots, 32) == 0 and track.tape.bytes.is_empty()
  expect track.reach(light, 1000 * width, edit scratch)
    and track.tape.bytes == bytes[5000 * width..]
}

test "a track starts again at another setting, or off its groups" {
  (light, _) = long_light()
  var track = Track.new(group_slots, 32), scratch = Scratch.new()
  expect track.reach(light, 2 * width, edit scratch)
  (start, dimmer) =
    each((2 * group_slots, 31), (group_slots + 64, 32), (0, 32), (9 * group_slots, 32))
  expect track.move_to(start, dimmer) == 0 and track.tape.bytes.is_empty()
}
