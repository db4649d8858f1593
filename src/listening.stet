// What the bear makes of an evening's light, for `listen`.
import ./dimmer { Dimmer }
import ./slots
import ./tellings { Seeker, Telling }

// A telling that the bear took. `story` is a position in the evening's stories.
pub data Taken { start: Size, end: Size, dimmer: Dimmer, story: Size }

pub type HeardEvening {
  pub readonly slots: Size,
  pub readonly taken: List<Taken> = [],
  pub readonly stories: Set<List<u8>> = Set(),  // in the order of their first tellings
}

// Whether this is one of the light's tellings, and its story is the one that it names.
spec fn Taken.is_in(self, light: [u8], stories: [List<u8>]) -> Bool {
  @story < stories.size
    and @start < @end
    and Telling { start: @start, end: @end, dimmer: @dimmer, story: stories[@story] }.is_in(light)
}

// Whether the bear took this telling, or else an earlier one that overlaps it.
spec fn accounts_for(taken: [Taken], stories: [List<u8>], telling: Telling) -> Bool {
  any one in taken {
    one.start < telling.start < one.end
      or (one.start == telling.start
        and one.story < stories.size
        and stories[one.story] == telling.story)
  }
}

spec fn has_story(taken: [Taken], story: Int) -> Bool {
  any one in taken { one.story == story }
}

// Takes the telling that starts earliest, and goes on from the slot after its end.
pub fn listen(light: [u8]) -> HeardEvening {
  spec taken = result.taken
  spec stories = result.stories.keys()
  claim result.slots == 8 * light.size

  // It has nothing but stories that had a whole telling. A Set has each of them once.
  claim every one in taken { one.is_in(light, stories) }
  claim every story in 0..stories.size { has_story(taken, story) }

  // It misses no telling, unless that overlaps an earlier one that it took.
  claim every telling: Telling {
    if telling.is_in(light) { accounts_for(taken, stories, telling) }
  }

  // The tellings are in order and apart, and stories are numbered by their first tellings.
  claim every i in 1..taken.size { taken[i - 1].end <= taken[i].start }
  claim every i, one in taken {
    every earlier in 0..one.story { has_story(taken[..i], earlier) }
  }

  var evening = HeardEvening { slots: slots.count(light) }
  var seeker = Seeker.new(light), from: Size = 0
  while seeker.next(from) is some(telling) {
    invariant every one in evening.taken {
      one.is_in(light, evening.stories.keys()) and one.end <= from
    }

    invariant every story in 0..evening.stories.size { has_story(evening.taken, story) }
    invariant every other: Telling {
      if other.is_in(light) and other.start < from {
        accounts_for(evening.taken, evening.stories.keys(), other)
      }
    }

    invariant every i, one in evening.taken {
      every earlier in 0..one.story { has_story(evening.taken[..i], earlier) }
    }

    story = evening.stories.position(telling.story) else evening.stories.size
    evening.stories.put(take telling.story)
    evening.taken.push(Taken {
      start: telling.start,
      end: telling.end,
      dimmer: telling.dimmer,
      story,
    })

    from = telling.end
  }

  evening
}

pub fn HeardEvening.lost_slots(self) -> Int {
  @slots - @taken.sum(telling => telling.end - telling.start)
}
