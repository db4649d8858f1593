// Schedules the evening that `send` prints: whose turn it is, and whether there's time for it.
import ./batches { Batch }
import ./binomials { block_slots }
import ./dimmer { Dimmer }
import ./output { print }
import ./preparing { Prepared, prepare }
import ./recording { block_bytes, blocks_in, is_steady }
import ./round { Round }
import ./streaming { stream_telling }
import ./timer { Countdown, Timer }

// The timer leaves no time for the evening's first telling, which has this many slots.
pub data TimerTooShort { needed: Int }

// Tells the stories in order, and the whole round `times` times, or until the next telling can't
// end before the timer does. Each is none if there's no such limit.
pub fn print_evening(take round: Round, times: Int?, timer: Timer?, dimmer: Dimmer) {
  require not round.turns.is_empty()
  require if times is some(rounds) { rounds >= 1 }

  // Every block of the evening has exactly the chosen number of lit slots, even if it's cut short.
  claim before print(light) { light.size % block_bytes == 0 and is_steady(light, dimmer) }
  claim never uses Stdout except [print]

  // It prints nothing but whole tellings, and an evening that succeeds has at least one.
  claim never uses print except [tell, Batch.flush]
  claim if succeeds { tell.calls.size >= 1 }

  // No telling is left waiting in the batch.
  claim Batch.new.calls.size <= 1
  claim if succeeds {
    after tell returned _ { Batch.flush returned _ }
  }

  // The evening's one countdown has had time for each of them, and the first that it has no time
  // for ends the evening.
  claim Countdown.new.calls.size <= 1
  claim before Countdown.new(set) { set == timer }
  claim before Countdown.spend(_, _) { Countdown.spend.calls.size == tell.calls.size }
  claim before Countdown.spend(_, blocks) {
    last Prepared.size returned size and blocks == blocks_in(size, dimmer)
  }

  claim before tell(story, batch, _) {
    Countdown.spend.calls.size == tell.calls.size + 1
      and last Countdown.spend(_, blocks) returned true
      and blocks == blocks_in(story.size(), dimmer)
      and batch.dimmer == dimmer
  }

  claim if fails TimerTooShort { .. } { Countdown.spend returned false and tell.calls.size == 0 }

  // There's a telling for each story in each round, unless the time is up first.
  claim if succeeds and times is some(rounds) { tell.calls.size <= rounds * (old round).turns.size }

  claim if succeeds {
    Countdown.spend returned false
      or (times is some(rounds) and tell.calls.size == rounds * (old round).turns.size)
  }

  // This is chosen once, since `cores.count` goes down when a telling limits the cores.
  crew = streaming.crew_size(dimmer)
  turns = take round.turns
  var stories = prepare(take round.stories, dimmer), batch = Batch.new(dimmer)
  var countdown = Countdown.new(timer), rounds_told = 0
  while times != rounds_told {
    invariant tell.calls.size == rounds_told * turns.size
    invariant Countdown.spend.calls.size == tell.calls.size

    for turn, position in turns {
      edit story = stories[position]
      blocks = recording.blocks_for(story.size(), dimmer)
      if not countdown.spend(blocks) {
        if rounds_told == 0 and turn == 0 { fail TimerTooShort { needed: blocks * block_slots } }
        return batch.flush()
      }

      tell(edit story, edit batch, crew)
    }

    rounds_told += 1
  }

  batch.flush()
}

// Sends one telling, after those that are in the batch.
fn tell(edit story: Prepared, edit batch: Batch, crew: Int) {
  claim batch.dimmer == old batch.dimmer
  claim before print(light) {
    light.size % block_bytes == 0 and is_steady(light, old batch.dimmer)
  }

  claim never uses Stdout except [print]

  // It sends the story once, in one of these two ways.
  claim never uses print except [Batch.add, Batch.flush, stream_telling]
  claim Batch.add.calls.size + stream_telling.calls.size <= 1
  claim if succeeds { Batch.add returned _ or stream_telling returned _ }
  claim before Batch.add(_, telling) { telling.story_size == (old story).size() }
  claim before stream_telling(reader, setting, _) {
    reader.size == (old story).size() and setting == old batch.dimmer and Batch.flush returned _
  }

  match edit story {
    :recorded(recorded) => batch.add(recorded)
    :streamed(kept) => {
      batch.flush()
      told = stream_telling(kept.take_out(), batch.dimmer, crew)
      kept.put_back(told)
    }
  }
}
