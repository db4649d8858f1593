test "a story is tried at each setting once" {
  trips = at_every_setting("Good night.")
  expect trips.map(trip => Int(trip.dimmer)) == List.filled_by(63, i => i + 1)
  expect trips.all(trip => trip.has_arrived())

  // The frame needs 27 bytes, which is five groups of 6 bytes, or one of 60.
  expect trips[0].blocks == 40 and trips[31].blocks == 8
}

test "only the same story at the same brightness counts as arriving" {
  expect outcome("moon", 9, lamp.send("moon", 9)) == :arrived
  expect outcome("moon", 9, lamp.send("noon", 9)) == :changed
  expect outcome("moon", 9, lamp.send("moon", 10)) == :changed
  expect outcome("moon", 9, []) == :refused(:no_light)
}

test "the report shows each outcome" {
  trips = [
    Trip { dimmer: 1, blocks: 13_360, outcome: :arrived },
    Trip { dimmer: 3, blocks: 5344, outcome: :changed },
    Trip { dimmer: 62, blocks: 8016, outcome: :refused(:no_light) },
  ]

  expect report(10_000, trips) == """
    A story of 10,000 bytes, in blocks of 64 slots, at 1,000,000 slots a second.

    dimmer   glow  bits/block  blocks  seconds  story
         1   1.6%           6  13,360    0.855  arrived                    ███
         3   4.7%          15   5,344    0.342  CHANGED                    ███████▌
        62  96.9%          10   8,016    0.513  REFUSED: there's no light  █████

    It arrived whole at 1 of 3 settings.

    """
}
