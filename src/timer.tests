test "a number is a timer if it's at least 1" (number: Int) {
  expect Timer.read("{number}")?.slots == if number >= 1 { some(number) } else { none }
}

test "no number is too large" {
  text = each("9223372036854775807", "9223372036854775808", "1" + "0".repeat(100))
  expect Timer.read(text)?.slots == Int.max_value()
}

test "it's written as the other options' numbers are" {
  expect Timer.read(each("+64", "0064"))?.slots == 64
}

test "nothing else is a timer" {
  huge = "9".repeat(30)
  for text in ["", "+", "++1", "00", " 1", "1.0", "1e6", "1_000", "-{huge}", "{huge}s"] {
    expect Timer.read(text) is none
  }
}
