import ./dimmer { bits_per_block }
import ./plain_frame
import ./plain_light { light_of, slots_of, told }
import ./whole { record }

fn stories_in(light: [u8]) -> List<List<u8>> { listen(light).stories.keys() }

test "each story is told once, in the order of its first whole telling" {
  fox = told("Fox", 2)
  evening = listen(light_of(fox[5..] + told("Bear", 1) + fox + told("Bear", 40) + told("", 9)))
  expect evening.stories.keys() == [copy "Bear".bytes, copy "Fox".bytes, []]
  expect evening.taken.map(telling => telling.story) == [0, 1, 0, 2]
  expect evening.lost_slots() == fox.size
}

test "a turn of the dial loses just the telling that it touches" {
  (dim, bright) = (told("Good night, moon.", 8), told("Good night, moon.", 9))
  light = light_of(told("Fox", 8) + dim[..512] + bright[512..] + told("Bear", 9))
  expect stories_in(light) == [copy "Fox".bytes, copy "Bear".bytes]
}

test "two damaged tellings aren't pieced together" {
  var first = record("Good night, moon.", 5), second = copy first
  first[0] ^= 1
  second[second.size - 1] ^= 1
  expect stories_in(first + second).is_empty()
}

// At this setting a group carries 32 bytes, so the inner frame starts the outer one's second group.
test "a telling inside another counts only if the outer one isn't whole" {
  outer = List.filled(24, u8(7)) + plain_frame.wrap("inner", 32)
  light = record(outer, 8)
  expect stories_in(light) == [outer]
  expect stories_in(light[1..]) == [copy "inner".bytes]
  expect stories_in(light[..light.size - 1]) == [copy "inner".bytes]
}

// The plain bear follows README.md's rule. It asks `receive` about every run of whole groups.
fn plain_telling(slots: [Bool], start: Size) -> (Size, whole.Heard)? {
  if start + 512 > slots.size { return none }
  lit = slots[start..][..64].count(is_lit => is_lit)
  for end in start + 64..=slots.size by 64 {
    if slots[end - 64..end].count(is_lit => is_lit) != lit or lit is 0 | 64 { return none }
    if (end - start) % 512 != 0 { continue }
    blocks = light_of(slots[start..end]).load_le64s(block => block)
    heard = whole.receive(blocks) catch _ { continue }
    return (end, heard)
  }

  none
}

fn expect_same_as_plain_bear(light: [u8]) {
  slots = slots_of(light)
  var taken = List<Taken>(), stories = List<List<u8>>(), start = 0, lost = 0
  while start < slots.size {
    if plain_telling(slots, start) is some((end, heard)) {
      stories.push_unique(heard.story)
      story = stories.find(heard.story) else panic("it was just added")
      taken.push(Taken { start, end, dimmer: heard.dimmer, story })
      start = end
    } else {
      start += 1
      lost += 1
    }
  }

  evening = listen(light)
  expect (evening.taken, evening.stories.keys(), evening.lost_slots()) == (taken, stories, lost)
}

type Tale = empty | fox | zeros | small_numbers | nested

fn Tale.bytes(self, dimmer: Dimmer) -> List<u8> {
  width = bits_per_block(dimmer)
  match self {
    :empty => []
    :fox => copy "Fox".bytes
    :zeros => List.filled(20, u8(0))
    :small_numbers => concat([u64(9).le_bytes(), u64(2).le_bytes(), u64(1).le_bytes()])
    :nested => List.filled(8.round_up(width) - 8, u8(0)) + plain_frame.wrap("Fox", width)
  }
}

type Event =
  | tell(Tale)
  | tell_again
  | turn_dial(Dimmer)
  | noise(u8)
  | cut(u16)
  | flip(u16)
  | slip(u16)

test "whatever happens in an evening, the bear takes what the plain bear does" (
  first: Tale,
  setting: Dimmer,
  events: [Event; 5],
) {
  set_time_limit(120s)
  var tale = first, dimmer = setting, slots = told(tale.bytes(dimmer), dimmer)
  for event in events {
    match event {
      :tell(next) => tale = next
      :tell_again => {}
      :turn_dial(next) => dimmer = next
      :noise(bits) => slots.extend(slots_of([bits])[..bits % 8])
      :cut(at) => slots.truncate(slots.size - Int(at) % slots.size)
      :flip(at) => slots[Int(at) % slots.size] = not slots[Int(at) % slots.size]
      :slip(at) => _ = slots.remove(Int(at) % slots.size)
    }

    slots.append(told(tale.bytes(dimmer), dimmer))
  }

  expect_same_as_plain_bear(light_of(slots))
}
