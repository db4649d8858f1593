// Sends a story from the lamp to the bear at every setting, and reports what each one carries.
import unicode
import ./bear { Bear }
import ./binomials { block_slots }
import ./dimmer { Dimmer, bits_per_block }
import ./frame { Wrapper, story_in }
import ./lamp
import ./recording { block_bytes, carries, is_recording, is_steady }

// The simulation has no clock. This only turns a count of slots into a time for the report.
const slots_per_second = 1_000_000

pub type Outcome = arrived | changed | refused(bear.Refusal)
pub data Trip { dimmer: Dimmer, blocks: Size, outcome: Outcome }

// A part of this size stays in each core's cache, and is long enough to keep the cores busy.
pub const part_bytes = 1024 * 1024

// The trips go side by side, so a story is read once, and only a part of it is held at a time.
pub type Trips { links: List<Link>, pub readonly story: ProofOnly<List<u8>> = proof_only([]) }
  claim @links.size == block_slots - 1
  claim every i, link in @links { link.dimmer == i + 1 and link.wrapper.story == @story }

pub fn Trips.new(story_size: Size) -> Trips {
  claim result.story.is_empty()

  Trips { links: List.filled_by(block_slots - 1, i => Link.new(story_size, i + 1)) }
}

// Sends the next part of the story at every setting, on all cores.
pub fn Trips.carry(edit self, part: [u8]) {
  claim @story == old @story + part

  @links.parallel_each((_, edit link) => link.carry(part))
  @story = proof_only(@story + part)
}

pub fn Trips.finish(take self) -> List<Trip> {
  // The link is clean, so any story arrives at every setting.
  claim result.size == block_slots - 1
  claim every i, trip in result { trip.dimmer == i + 1 and trip.outcome is :arrived }

  var trips = List<Trip>()
  for link in take @links { trips.push(link.finish()) }
  trips
}

// The lamp and the bear at one setting.
type Link { dimmer: Dimmer, wrapper: Wrapper, judge: Judge }
  claim @wrapper.width == bits_per_block(@dimmer)
  claim @judge.story == @wrapper.story and @judge.is_following(@dimmer, @wrapper.given)

// The lamp gets this many groups ahead of the bear.
const groups_per_piece = 256

fn Link.new(story_size: Size, dimmer: Dimmer) -> Link {
  claim result.dimmer == dimmer and result.wrapper.story.is_empty()

  Link { dimmer, wrapper: Wrapper.new(story_size, bits_per_block(dimmer)), judge: Judge {} }
}

fn Link.carry(edit self, part: [u8]) {
  claim @wrapper.story == old @wrapper.story + part and @dimmer == old @dimmer

  piece_size = groups_per_piece * bits_per_block(@dimmer)
  var light = List<u8>(), rest = part
  while not rest.is_empty() {
    invariant @wrapper.story + rest == old @wrapper.story + part and @dimmer == old @dimmer

    piece = rest.first_items(piece_size - @wrapper.held_bytes())
    rest = rest[piece.size..]
    @carry_piece(piece, edit light)
  }
}

fn Link.carry_piece(edit self, piece: [u8], edit light: List<u8>) {
  claim @wrapper.story == old @wrapper.story + piece and @dimmer == old @dimmer

  spec sent = @wrapper.given
  @judge.await_story(piece)
  groups = @wrapper.add(piece)
  blink_to(edit @judge, groups, @dimmer, edit light, proof_only(sent))
}

fn Link.finish(take self) -> Trip {
  // The trip's outcome is its judge's.
  claim last Judge.outcome(_, asked) returned outcome
    and asked == @dimmer
    and outcome == result.outcome
  claim result.dimmer == @dimmer and result.outcome is :arrived

  dimmer = @dimmer
  spec (story, sent) = (@wrapper.story, @wrapper.given)
  proof frame.frame_has_story(story, @wrapper.width)
  var judge = take @judge, light = List<u8>()
  blink_to(edit judge, @wrapper.finish(), dimmer, edit light, proof_only(sent))
  blocks = (judge.bear?.seen else 0) / block_bytes
  Trip { dimmer, blocks, outcome: judge.outcome(dimmer) }
}

// Blinks the groups that come after those already `sent`. `light` is scratch space.
fn blink_to(
  edit judge: Judge,
  groups: [u8],
  dimmer: Dimmer,
  edit light: List<u8>,
  sent: ProofOnly<List<u8>>,
) {
  proved require judge.is_following(dimmer, sent), story_in(sent + groups).is_prefix_of(judge.story)
  claim judge.is_following(dimmer, sent + groups) and judge.story == old judge.story

  lamp.blink(groups, dimmer, edit light)
  proof recording.light_joins(judge.light, sent, light, groups, dimmer)
  judge.watch(light)
  proof if judge.bear is some(listener) { bear.keeps_up_with_lamp(listener, dimmer, sent + groups) }
}

// Compares what the bear hears with what the lamp was given. The bear comes with the first light.
type Judge {
  bear: Bear? = none,
  awaited: List<u8> = [],
  has_changed: Bool = false,
  story: ProofOnly<List<u8>> = proof_only([]),  // all that the lamp was given
  light: ProofOnly<List<u8>> = proof_only([]),  // all that it has watched
}
  claim @light == if @bear is some(listener) { listener.light } else { [] }
  claim @has_changed or @story == heard_by(@bear) + @awaited

spec fn heard_by(bear: Bear?) -> [u8] {
  if bear is some(listener) { listener.story } else { [] }
}

// Whether it has watched just the light of these bytes, and found nothing wrong.
spec fn Judge.is_following(self, dimmer: Dimmer, sent: [u8]) -> Bool {
  carries(@light, dimmer, sent)
    and not @has_changed
    and (@bear is not some(listener) or listener.dimmer == dimmer)
}

fn Judge.await_story(edit self, part: [u8]) {
  claim @story == old @story + part and @light == old @light
  claim identical(@bear, old @bear) and @has_changed == old @has_changed

  @awaited.extend(part)
  @story = proof_only(@story + part)
}

fn Judge.watch(edit self, light: [u8]) {
  claim @light == old @light + light and @story == old @story
  claim @has_changed == (old @has_changed or not heard_by(@bear).is_prefix_of(@story))
  claim if @bear is some(listener) {
    if old @bear is some(earlier) {
      listener.dimmer == earlier.dimmer
    } else {
      not light.is_empty() and listener.dimmer == bear.setting_of(light)
    }
  }

  if light.is_empty() { return }
  if @bear is none { @bear = Bear.new(bear.setting_of(light)) }
  edit listener = @bear else return
  heard = listener.watch(light)
  @light = proof_only(@light + light)
  if @awaited.starts_with(heard) {
    @awaited.remove_range(0, heard.size)
  } else {
    @has_changed = true
  }
}

// The bear checks that all of the blocks are equally bright, and this checks how bright.
fn Judge.outcome(self, dimmer: Dimmer) -> Outcome {
  // Whatever light it has watched, a story has arrived only if the bear accepted the same bytes,
  // and every block had the chosen number of lit slots.
  claim if result is :arrived {
    heard_by(@bear) == @story and is_steady(@light, dimmer) and is_recording(@light, @story, dimmer)
  }

  claim if @story.size <= u64.max_value()
      and @is_following(dimmer, frame.frame_of(@story, bits_per_block(dimmer)))
      and not @light.is_empty() {
    result is :arrived
  }

  listener = @bear else return :refused(:no_light)
  proof if @story.size <= u64.max_value()
      and is_recording(@light, @story, dimmer)
      and listener.dimmer == dimmer {
    bear.clean_light_is_heard(listener, @story, dimmer)
  }

  heard_dimmer = listener.finish() catch refusal { return :refused(refusal) }
  is_same = not @has_changed and @awaited.is_empty()
  if is_same and heard_dimmer == dimmer { :arrived } else { :changed }
}

pub fn Trip.has_arrived(self) -> Bool { @outcome is :arrived }

pub fn report(story_size: Size, trips: [Trip]) -> Text {
  heading: List<Text> = ["dimmer", "glow", "bits/block", "blocks", "seconds", "story"]
  rows = [heading] + trips.map(trip => row(trip))
  speed = "{slots_per_second.with_commas()} slots a second"
  """
    A story of {story_size.with_noun("byte")}, in blocks of {block_slots} slots, at {speed}.

    {unicode.format_table(rows, [:right, :right, :right, :right, :right, :left, :left])}
    It arrived whole at {trips.count(trip => trip.has_arrived())} of {trips.size} settings.

    """
}

fn row(trip: Trip) -> List<Text> {
  claim result.get(0) == "{trip.dimmer}"
  claim (result.get(5) == "arrived") == (trip.outcome is :arrived)

  glow = 100.0 * F64(trip.dimmer) / F64(block_slots)
  seconds = F64(trip.blocks) * F64(block_slots) / F64(slots_per_second)
  width = bits_per_block(trip.dimmer)
  verdict = match trip.outcome {
    :arrived => "arrived"
    :changed => "CHANGED"
    :refused(refusal) => "REFUSED: {refusal}"
  }

  [
    "{trip.dimmer}",
    "{glow.to_fixed(1)}%",
    "{width}",
    trip.blocks.with_commas(),
    seconds.to_fixed(3),
    verdict,
    bar(width),
  ]
}

// Draws half a character for each bit.
fn bar(bits: Size) -> Text { "█".repeat(bits / 2) + "▌".repeat(bits % 2) }
