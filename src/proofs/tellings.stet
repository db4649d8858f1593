part of tellings

spec fn Telling.frame(self) -> [u8] { frame_of(@story, bits_per_block(@dimmer)) }

spec fn Telling.opens(self, light: [u8], start: Int, dimmer: Dimmer) -> Bool {
  @is_in(light) and @start == start and @dimmer == dimmer
}

proof fn telling_has_size(light: [u8], telling: Telling) {
  require telling.is_in(light)

  spec width = bits_per_block(telling.dimmer)
  claim run_carries(light, telling.start, telling.end, telling.dimmer, telling.frame())
  claim telling.frame().size == (telling.end - telling.start) / group_slots * width
  claim telling.frame().size == frame.size_of_frame(telling.story.size, width)
  claim telling.start < telling.end
    and telling.story.size + 16 <= telling.frame().size <= light.size
  claim telling.frame().load_le64(0) == telling.story.size
  claim frame.story_in(telling.frame()) == telling.story

  frame.parts_of_frame(telling.story, width)
}

proof fn telling_might_open(light: [u8], telling: Telling) {
  require telling.is_in(light)
  claim openings.might_open(light, telling.start, telling.dimmer)

  telling_has_size(light, telling)
  openings.frame_might_open(light, telling.start, telling.end, telling.dimmer, telling.frame())
}

// A track's bytes from `at` on are carried by its slots from `start` on.
proof fn track_carries(light: [u8], track: Track, start: Int, at: Int, groups: Int) {
  spec width = bits_per_block(track.dimmer)

  require track.is_of(light), track.passes(start, track.dimmer, at), groups >= 0
  require at + groups * width <= track.tape.bytes.size or start + groups * group_slots <= track.end

  claim 0 <= at <= at + groups * width <= track.tape.bytes.size
  claim run_carries(
    light,
    start,
    start + groups * group_slots,
    track.dimmer,
    track.tape.bytes[at..at + groups * width],
  )

  first = (start - track.start) / group_slots
  slots.run_splits(
    light,
    track.start,
    track.end,
    track.dimmer,
    track.tape.bytes,
    first,
    first + groups,
  )
}

// A track has as much of a telling's frame as it has reached, and doesn't get stuck inside it.
spec fn follows(light: [u8], track: Track, at: Int, sent: [u8]) -> Bool {
  size = min(sent.size, track.tape.bytes.size - at)
  at >= 0
    and size >= 0
    and track.tape.bytes[at..at + size] == sent[..size]
    and (size == sent.size or not track.is_stuck(light))
}

proof fn track_follows_telling(light: [u8], track: Track, at: Int, telling: Telling) {
  require track.is_of(light), telling.is_in(light), track.passes(telling.start, telling.dimmer, at)
  claim follows(light, track, at, telling.frame())

  (start, end, dimmer, sent) = (telling.start, telling.end, telling.dimmer, telling.frame())
  width = bits_per_block(dimmer)
  groups = (min(end, track.end) - start) / group_slots
  telling_has_size(light, telling)
  slots.run_has_size(light, track.start, track.end, dimmer, track.tape.bytes)
  track_carries(light, track, start, at, groups)
  slots.run_splits(light, start, end, dimmer, sent, 0, groups)
  recording.light_has_one_meaning(
    run_of(light, start, groups * 64),
    dimmer,
    track.tape.bytes[at..at + groups * width],
    sent[..groups * width],
  )

  if track.end < end {
    slots.run_splits(light, start, end, dimmer, sent, groups, groups + 1)
    bear.carrying_light_is_sound(
      run_of(light, track.end, 64),
      dimmer,
      sent[groups * width..(groups + 1) * width],
    )
  }
}

proof fn track_has_length(light: [u8], track: Track, at: Int, telling: Telling) {
  require track.is_of(light), telling.is_in(light), track.passes(telling.start, telling.dimmer, at)
  require track.tape.bytes.size >= at + 8 or track.is_stuck(light)
  claim track.tape.bytes.size >= at + 8 and track.tape.bytes.load_le64(at) == telling.story.size
  claim telling.story.size <= light.size

  telling_has_size(light, telling)
  track_follows_telling(light, track, at, telling)
}
