// The sleep timer's setting.

pub data Timer { slots: Int } where slots >= 1

pub Timer is Shown {
  fn text(self) -> Text { "{@slots}" }
}

pub Timer is FromText {
  misfit = "must be a whole number from 1 up"

  // Any number is allowed. One that's too large for an Int counts as the largest, which is 292,000
  // years of light.
  fn read(text: Str) -> Timer? {
    digits = text.trim_prefix("+")
    if digits.is_empty() or not digits.bytes.all(byte => byte.is_digit()) { return none }
    slots = digits.to_int() else Int.max_value()
    if slots >= 1 { Timer { slots } } else { none }
  }
}
