// Sends a story from the lamp to the bear at every setting, and reports what each one carries.
import unicode
import ./bear { Bear }
import ./binomials { block_slots }
import ./dimmer { Dimmer, bits_per_block }
import ./frame { Wrapper }
import ./lamp
import ./recording { block_bytes }

// The simulation has no clock. This only turns a count of slots into a time for the report.
const slots_per_second = 1_000_000

pub type Outcome = arrived | changed | refused(bear.Refusal)
pub data Trip { dimmer: Dimmer, blocks: Size, outcome: Outcome }

// A part of this size stays in each core's cache, and is long enough to keep the cores busy.
pub const part_bytes = 1024 * 1024

// The trips go side by side, so a story is read once, and only a part of it is held at a time.
pub type Trips { links: List<Link> }

pub fn Trips.new(story_size: Size) -> Trips {
  Trips { links: List.filled_by(block_slots - 1, i => Link.new(story_size, i + 1)) }
}

// Sends the next part of the story at every setting, on all cores.
pub fn Trips.carry(edit self, part: [u8]) {
  @links.parallel_each((_, edit link) => link.carry(part))
}

pub fn Trips.finish(take self) -> List<Trip> {
  var trips = List<Trip>()
  for link in take @links { trips.push(link.finish()) }
  trips
}

// The lamp and the bear at one setting.
type Link { dimmer: Dimmer, wrapper: Wrapper, judge: Judge }

// The lamp gets this many groups ahead of the bear.
const groups_per_piece = 256

fn Link.new(story_size: Size, dimmer: Dimmer) -> Link {
  Link { dimmer, wrapper: Wrapper.new(story_size, bits_per_block(dimmer)), judge: Judge {} }
}

fn Link.carry(edit self, part: [u8]) {
  piece_size = groups_per_piece * bits_per_block(@dimmer)
  var light = List<u8>(), rest = part
  while not rest.is_empty() {
    piece = rest.first_items(piece_size - @wrapper.held_bytes())
    rest = rest[piece.size..]
    @judge.await_story(piece)
    lamp.blink(@wrapper.add(piece), @dimmer, edit light)
    @judge.watch(light)
  }
}

fn Link.finish(take self) -> Trip {
  var judge = take @judge, light = List<u8>()
  lamp.blink(@wrapper.finish(), @dimmer, edit light)
  judge.watch(light)
  blocks = (judge.bear?.seen else 0) / block_bytes
  Trip { dimmer: @dimmer, blocks, outcome: judge.outcome(@dimmer) }
}

// Compares what the bear hears with what the lamp was given. The bear comes with the first light.
type Judge { bear: Bear? = none, awaited: List<u8> = [], has_changed: Bool = false }

fn Judge.await_story(edit self, part: [u8]) { @awaited.extend(part) }

fn Judge.watch(edit self, light: [u8]) {
  if light.is_empty() { return }
  if @bear is none { @bear = Bear.new(bear.setting_of(light)) }
  edit listener = @bear else return
  heard = listener.watch(light)
  if @awaited.starts_with(heard) {
    @awaited.remove_range(0, heard.size)
  } else {
    @has_changed = true
  }
}

// The bear checks that all of the blocks are equally bright, and this checks how bright.
fn Judge.outcome(self, dimmer: Dimmer) -> Outcome {
  listener = @bear else return :refused(:no_light)
  heard_dimmer = listener.finish() catch refusal { return :refused(refusal) }
  is_same = not @has_changed and @awaited.is_empty()
  if is_same and heard_dimmer == dimmer { :arrived } else { :changed }
}

pub fn Trip.has_arrived(self) -> Bool { @outcome is :arrived }

pub fn report(story_size: Size, trips: [Trip]) -> Text {
  heading: List<Text> = ["dimmer", "glow", "bits/block", "blocks", "seconds", "story"]
  rows = [heading] + trips.map(trip => row(trip))
  speed = "{slots_per_second.with_commas()} slots a second"
  """
    A story of {story_size.with_commas()} bytes, in blocks of {block_slots} slots, at {speed}.

    {unicode.format_table(rows, [:right, :right, :right, :right, :right, :left, :left])}
    It arrived whole at {trips.count(trip => trip.has_arrived())} of {trips.size} settings.

    """
}

fn row(trip: Trip) -> List<Text> {
  glow = 100.0 * F64(trip.dimmer) / F64(block_slots)
  seconds = F64(trip.blocks) * F64(block_slots) / F64(slots_per_second)
  width = bits_per_block(trip.dimmer)
  verdict = match trip.outcome {
    :arrived => "arrived"
    :changed => "CHANGED"
    :refused(refusal) => "REFUSED: {refusal}"
  }

  [
    "{trip.dimmer}",
    "{glow.to_fixed(1)}%",
    "{width}",
    trip.blocks.with_commas(),
    seconds.to_fixed(3),
    verdict,
    bar(width),
  ]
}

// Draws half a character for each bit.
fn bar(bits: Size) -> Text { "█".repeat(bits / 2) + "▌".repeat(bits % 2) }
