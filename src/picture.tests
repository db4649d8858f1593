fn drawn(blocks: [u64], from: Size, count: Size) -> Text {
  var text = ""
  draw(blocks, from, count, line => text.add(line.utf8_lossy()))
  text
}

test "slots run from left to right, and a wrongly lit block is marked" {
  expect drawn([0b011, 0b101 << 10, u64(1) << 63, 0b110], 1, 2) == """
    1  ··········●·●···················································  2 lit
    2  ·······························································●  1 lit  <- wrongly lit
    The recording has 4 blocks.

    """
}

test "only blocks that exist are drawn" {
  expect drawn([], 0, 16) == "The recording has 0 blocks.\n"
  expect drawn([1], 5, 16) == "The recording has 1 block.\n"
  expect drawn([1, 2, 4], 1, 16).lines().size == 3
}

test "a block that's fully off or fully on is marked, even if it's the first" {
  expect drawn([each(u64(0), u64.max_value()); 2], 0, 16).count("<- wrongly lit") == 2
}
