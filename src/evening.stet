// What the bear makes of an evening's light.
import ./dimmer { Dimmer }
import ./slots
import ./tellings { Seeker }

// A telling that the bear took. `story` is a position in the evening's stories.
pub data Taken { start: Size, end: Size, dimmer: Dimmer, story: Size }

pub type Evening {
  pub readonly slots: Size,
  pub readonly taken: List<Taken> = [],
  pub readonly stories: Set<List<u8>> = Set(),  // in the order of their first tellings
}

// Takes the telling that starts earliest, and goes on from the slot after its end.
pub fn hear(light: [u8]) -> Evening {
  var evening = Evening { slots: slots.count(light) }, seeker = Seeker.new(light), from: Size = 0
  while seeker.next(from) is some(telling) {
    story = evening.stories.position(telling.story) else evening.stories.size
    evening.stories.add(telling.story)
    evening.taken.push(Taken {
      start: telling.start,
      end: telling.end,
      dimmer: telling.dimmer,
      story,
    })

    from = telling.end
  }

  evening
}

pub fn Evening.lost_slots(self) -> Int {
  @slots - @taken.sum(telling => telling.end - telling.start)
}
