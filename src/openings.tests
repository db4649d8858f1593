import ./inventing
import ./plain_light { dark, light_of, told }
import ./whole { record }

test "a story of any length opens at its first slot, at every setting" {
  for dimmer in 1..block_slots {
    for size in [0, 1, 63, 64, 255, 1024] {
      light = record(List.filled(size, u8(0)), dimmer)
      expect Sieve.new(light).next(0) == (0, dimmer)
    }
  }
}

test "few slots of a made-up story need a closer look" {
  var story = List<u8>()
  inventing.invent(1, 1, part => story.extend(part))
  light = light_of(dark(3) + told(story, each(1, 8, 32, 63)))
  sieve = Sieve.new(light)
  var count = 0, from: Size = 0
  while sieve.next(from) is some((start, _)) { (count, from) = (count + 1, start + 1) }
  expect 1 <= count <= slots.count(light) / 100
}
