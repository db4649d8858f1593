// The sleep timer.
import ./binomials { block_slots }
import ./recording { Blocks }

pub data Timer { slots: Int } where slots >= 1

pub Timer is Shown {
  fn text(self) -> Text { "{@slots}" }
}

pub Timer is FromText {
  misfit = "must be a whole number from 1 up"

  // Any number is allowed. One that's too large for an Int counts as the largest, which is 292,000
  // years of light.
  fn read(text: Str) -> Timer? {
    digits = text.trim_prefix("+")
    if digits.is_empty() or not digits.bytes.all(byte => byte.is_digit()) { return none }
    slots = digits.to_int() else Int.max_value()
    if slots >= 1 { Timer { slots } } else { none }
  }
}

// Gives out the time in whole blocks, since part of one wouldn't have the chosen number of lit
// slots. With no timer, it never runs out.
pub unique type Countdown { pub readonly slots_left: Slots? }

type Slots = Int where it >= 0

pub fn Countdown.new(timer: Timer?) -> Countdown {
  claim result.slots_left == timer?.slots

  Countdown { slots_left: timer?.slots }
}

pub fn Countdown.is_up(self) -> Bool {
  claim result == (@slots_left is some(slots) and slots < 64)

  @slots_left is some(left) and left < block_slots
}

// Returns how many of these blocks there's time for, and counts that time as gone.
pub fn Countdown.spend(edit self, wanted: Blocks) -> Blocks {
  claim result <= wanted

  // They end in time, and are all that were wanted unless one more would end too late.
  claim if old @slots_left is some(slots) {
    64 * result <= slots
      and (result == wanted or 64 * (result + 1) > slots)
      and @slots_left == slots - 64 * result
  } else {
    result == wanted and @slots_left is none
  }

  left = @slots_left else return wanted
  blocks = min(wanted, left / block_slots)
  @slots_left = left - blocks * block_slots
  blocks
}
