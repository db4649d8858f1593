// Makes up bedtime stories, so that the lamp has something to tell.
import random

const names: List<Text> = [
  "Pip", "Marlow", "Juniper", "Otto", "Clementine", "Bramble", "Zoë", "Tam",
]

const natures: List<Text> = ["sleepy", "curious", "very small", "patient", "woolly", "brave", "shy"]

const animals: List<Text> = [
  "hedgehog", "dormouse", "otter", "badger", "penguin", "dragon", "snail",
]

const friends: List<Text> = ["heron", "tortoise", "moth", "fox", "lighthouse keeper", "barn owl"]
const treasures: List<Text> = ["Red Mitten", "Last Lullaby", "Silver Button", "Paper Boat", "Yawn"]

const places: List<Text> = [
  "under the old apple tree",
  "behind the bakery",
  "at the edge of the sea",
  "in the tall blue grass",
  "on top of the clock tower",
  "beside the mill pond",
]

const wonders: List<Text> = [
  "a snoring frog",
  "a puddle full of stars",
  "three crumbs and a feather",
  "the wind, practicing its whistle",
  "a cloud that had come down to rest",
]

const advice: List<Text> = [
  "Lost things like to go home by themselves",
  "It's easier to see when you stop looking",
  "Try the warmest place you know",
  "Follow the smallest light",
]

const beds: List<Text> = ["under the pillow", "inside a slipper", "at the bottom of the quilt"]

const endings: List<Text> = [
  "The moon pulled up a cloud, and everyone slept.",
  "Outside, the rain went by on tiptoe.",
  "And the nightlight glowed, steady as ever, until morning.",
  "One by one, the stars turned over and went to sleep.",
]

fn pick(edit rng: random.Rng, choices: [Text]) -> Text { choices[rng.below(choices.size)] }

fn make_up(edit rng: random.Rng) -> Text {
  name = pick(edit rng, names)
  creature = "{pick(edit rng, natures)} {pick(edit rng, animals)}"
  treasure = pick(edit rng, treasures)
  lost = treasure.lower_ascii()
  [home, first, second] = rng.sample(places, 3) else panic("there are at least three places")
  """
    {name} and the {treasure}

    Once upon a time, {home}, lived a {creature} called {name}.
    One evening, just before bed, {name} couldn't find the {lost} anywhere.
    {name} searched {first}, but found only {pick(edit rng, wonders)}.
    Then, {second}, {name} met a kind old {pick(edit rng, friends)}.
    "{pick(edit rng, advice)}," said the new friend.
    So {name} padded home, and there was the {lost}, {pick(edit rng, beds)}.
    {pick(edit rng, endings)}


    """
}

// Passes whole stories to `add`, until they come to at least `min_bytes`. The same seed always
// gives the same stories.
pub fn invent<E>(min_bytes: Size, seed: Int, add: fn([u8]) fails E) {
  var rng = random.new(seed), told_bytes = 0
  while told_bytes < min_bytes {
    story = make_up(edit rng)
    add(story)
    told_bytes += story.size
  }
}
