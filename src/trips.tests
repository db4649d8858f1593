import random
import ./whole { send }

fn at_every_setting(story: [u8], part_size: Int = part_bytes) -> List<Trip> {
  var trips = Trips.new(story.size)
  for part in story.chunks(part_size) { trips.carry(part) }
  trips.finish()
}

// Has a Judge watch these blocks, a group at a time.
fn outcome(story: [u8], dimmer: Dimmer, blocks: [u64]) -> Outcome {
  // A trip counts only if the bear heard this very story, and the glow was as chosen throughout.
  tested claim if result is :arrived { whole.receive(blocks).story == story }
  tested claim if result is :arrived {
    every block in blocks { block.count_ones() == dimmer }
  }

  var judge = Judge {}, light = List<u8>()
  light.put_le64s(blocks, block => block)
  judge.await_story(story)
  for group in light.chunks(recording.group_bytes) { judge.watch(group) }
  judge.outcome(dimmer)
}

test "a story is tried at each setting once" {
  trips = at_every_setting("Good night.")
  expect trips.map(trip => Int(trip.dimmer)) == List.filled_by(63, i => i + 1)
  expect trips.all(trip => trip.has_arrived())

  // The frame needs 27 bytes, which is five groups of 6 bytes, or one of 60.
  expect trips[0].blocks == 40 and trips[31].blocks == 8
}

test "the trips are the same, whatever parts the story comes in" {
  story = random.new(1).bytes(each(0, 130))
  trips = at_every_setting(story, each(3, 61))
  expect trips == at_every_setting(story) and trips.all(trip => trip.has_arrived())
}

test "a part can be longer than the lamp's piece" {
  story = random.new(1).bytes(2 * groups_per_piece * 6 + 1)
  var link = Link.new(story.size, 1)
  link.carry(story)
  expect link.finish() == Trip { dimmer: 1, blocks: send(story, 1).size, outcome: :arrived }
}

test "only the same story at the same brightness counts as arriving" {
  expect outcome("moon", 9, send("moon", 9)) == :arrived
  for other in ["noon", "moo", "moons", ""] {
    expect outcome("moon", 9, send(other, 9)) == :changed
  }

  expect outcome("moon", 9, send("moon", 10)) == :changed
  expect outcome("moon", 9, []) == :refused(:no_light)
  expect outcome("moon", 1, send("moon", 1)[..16]) == :refused(:damaged(:cut_short))

  // The bear hears four bytes too many, and then the story.
  expect outcome("moon", 1, send("noonmoon", 1)) == :changed
}

test "the report shows each outcome" {
  trips = [
    Trip { dimmer: 1, blocks: 13_360, outcome: :arrived },
    Trip { dimmer: 3, blocks: 5344, outcome: :changed },
    Trip { dimmer: 62, blocks: 8016, outcome: :refused(:no_light) },
  ]

  expect report(10_000, trips) == """
    A story of 10,000 bytes, in blocks of 64 slots, at 1,000,000 slots a second.

    dimmer   glow  bits/block  blocks  seconds  story
         1   1.6%           6  13,360    0.855  arrived                    ███
         3   4.7%          15   5,344    0.342  CHANGED                    ███████▌
        62  96.9%          10   8,016    0.513  REFUSED: there's no light  █████

    It arrived whole at 1 of 3 settings.

    """
}

test "one byte isn't plural" { expect report(1, []).starts_with("A story of 1 byte, ") }
