// Sends a story from the lamp to the bear at every setting, and reports what each one carries.
import chip { VectorWidth }
import unicode
import ./bear
import ./binomials { block_slots }
import ./dimmer { Dimmer, bits_per_block }
import ./lamp

// The simulation has no clock. This only turns a count of slots into a time for the report.
const slots_per_second = 1_000_000

pub type Outcome = arrived | changed | refused(bear.Refusal)
pub data Trip { dimmer: Dimmer, blocks: Size, outcome: Outcome }

pub fn at_every_setting(story: [u8], vectors: VectorWidth = :bytes64) -> List<Trip> {
  List.filled_by(block_slots - 1, i => trip(story, i + 1, vectors))
}

fn trip(story: [u8], dimmer: Dimmer, vectors: VectorWidth) -> Trip {
  blocks = lamp.send(story, dimmer, vectors)
  Trip { dimmer, blocks: blocks.size, outcome: outcome(story, dimmer, blocks) }
}

// The bear checks that all of the blocks are equally bright, and this checks how bright.
fn outcome(story: [u8], dimmer: Dimmer, blocks: [u64]) -> Outcome {
  // A trip counts only if the bear heard this very story, and the glow was as chosen throughout.
  claim if result is :arrived { bear.receive(blocks).story == story }
  claim if result is :arrived {
    every block in blocks { block.count_ones() == dimmer }
  }

  heard = bear.receive(blocks) catch refusal { return :refused(refusal) }
  if heard.story == story and heard.dimmer == dimmer { :arrived } else { :changed }
}

pub fn Trip.has_arrived(self) -> Bool { @outcome is :arrived }

pub fn report(story_size: Size, trips: [Trip]) -> Text {
  heading: List<Text> = ["dimmer", "glow", "bits/block", "blocks", "seconds", "story"]
  rows = [heading] + trips.map(trip => row(trip))
  speed = "{slots_per_second.with_commas()} slots a second"
  """
    A story of {story_size.with_commas()} bytes, in blocks of {block_slots} slots, at {speed}.

    {unicode.format_table(rows, [:right, :right, :right, :right, :right, :left, :left])}
    It arrived whole at {trips.count(trip => trip.has_arrived())} of {trips.size} settings.

    """
}

fn row(trip: Trip) -> List<Text> {
  glow = 100.0 * F64(trip.dimmer) / F64(block_slots)
  seconds = F64(trip.blocks) * F64(block_slots) / F64(slots_per_second)
  width = bits_per_block(trip.dimmer)
  verdict = match trip.outcome {
    :arrived => "arrived"
    :changed => "CHANGED"
    :refused(refusal) => "REFUSED: {refusal}"
  }

  [
    "{trip.dimmer}",
    "{glow.to_fixed(1)}%",
    "{width}",
    trip.blocks.with_commas(),
    seconds.to_fixed(3),
    verdict,
    bar(width),
  ]
}

// Draws half a character for each bit.
fn bar(bits: Size) -> Text { "█".repeat(bits / 2) + "▌".repeat(bits % 2) }
