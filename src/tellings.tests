import crc
import random
import ./binomials { block_slots }
import ./plain_frame
import ./plain_light { dark, light_of, told }
import ./whole { record }
import ./lamp

const bedtime: [u8] = "Good night, moon."

fn first_in(light: [u8]) -> Telling? {
  var seeker = Seeker.new(light)
  seeker.next(0)
}

test "a telling is found from any slot, at any setting, up to the light's last slot" {
  for dimmer in 1..block_slots {
    telling = told(bedtime, dimmer)
    for start in [0, 1, 2, 3, 4, 5, 6, 7, 8, 63, 64, 515] {
      expect first_in(light_of(dark(start) + telling))
        == Telling { start, end: start + telling.size, dimmer, story: bedtime }
    }
  }
}

test "any story is found after any noise" (story: List<u8>, dimmer: Dimmer, noise: List<Bool>) {
  telling = told(story, dimmer)
  expect first_in(light_of(noise + telling + noise))
    == Telling { start: noise.size, end: noise.size + telling.size, dimmer, story }
}

test "a story that takes several steps to decode is found" {
  story = random.new(1).bytes(2000)
  expect first_in(light_of(dark(3) + told(story, 2)))?.story == story
}

// The first telling's length takes its track well into the second, which then shares it.
test "a long telling is found after the start of another" {
  story = random.new(1).bytes(40_000)
  light = record(story, 32)
  expect first_in(light[..6400] + light)
    == Telling { start: 8 * 6400, end: 8 * (6400 + light.size), dimmer: 32, story }
}

test "light that's too short, dark or fully on has no telling" {
  expect first_in(List.filled(each(0, 1, 7, 8, 9, 64, 200), each(u8(0), u8(1), u8(255)))) is none
}

test "a telling that lacks a slot at either end isn't one" {
  telling = told(bedtime, each(1, 32, 63))
  expect first_in(light_of(telling[1..] + [true])) is none
  expect first_in(light_of(dark(1) + telling[..telling.size - 1])) is none
}

test "a flipped slot or a moved one, in any block, loses the telling" {
  clean = record(bedtime, each(1, 20, 63))
  for at in 0..clean.size by 8 {
    block = clean.load_le64(at)
    for damaged in [block ^ 4, block.rotate_left(1)] {
      var light = copy clean
      light.store_le64(at, damaged)
      expect first_in(light) is none
    }
  }
}

test "a frame whose padding isn't blank is no telling, even if its checksum matches" {
  var framed = plain_frame.wrap(bedtime, 60), light = List<u8>()
  framed[40] = 1
  framed.store_le64(52, crc.crc64(0, framed[..52]))
  lamp.blink(framed, 32, edit light)
  expect first_in(light) is none
}
