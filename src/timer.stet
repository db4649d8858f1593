// The sleep timer.
import ./binomials { block_slots }
import ./recording { Blocks }

pub data Timer { slots: Int } where slots >= 1

pub Timer is Shown {
  fn text(self) -> Text { "{@slots}" }
}

pub Timer is FromText {
  misfit = "must be a whole number from 1 up"

  // Any number is allowed. One that's too large for an Int counts as the largest, which is 292,000
  // years of light.
  fn read(text: Str) -> Timer? {
    digits = text.trim_prefix("+")
    if digits.is_empty() or not digits.bytes.all(byte => byte.is_digit()) { return none }
    slots = digits.to_int() else Int.max_value()
    if slots >= 1 { Timer { slots } } else { none }
  }
}

// Gives out the time a telling at a time. With no timer, it never runs out.
pub unique type Countdown { pub readonly slots_left: Slots? }

type Slots = Int where it >= 0

pub fn Countdown.new(timer: Timer?) -> Countdown {
  claim result.slots_left == timer?.slots

  Countdown { slots_left: timer?.slots }
}

// Returns whether there's time for all of these blocks, and if so counts that time as gone.
pub fn Countdown.spend(edit self, blocks: Blocks) -> Bool {
  claim if old @slots_left is some(slots) {
    result == (64 * blocks <= slots)
      and @slots_left == if result { slots - 64 * blocks } else { slots }
  } else {
    result and @slots_left is none
  }

  left = @slots_left else return true
  if blocks > left / block_slots { return false }
  @slots_left = left - blocks * block_slots
  true
}
