import ./whole

fn drawn(blocks: [u64], from: Size, count: Size) -> Text {
  var text = ""
  draw(blocks, from, count, line => text.add(line.utf8_lossy()))
  text
}

test "slots run from left to right, and a wrongly lit block is marked" {
  expect drawn([0b011, 0b101 << 10, u64(1) << 63, 0b110], 1, 2) == """
    1  ··········●·●···················································  2 lit
    2  ·······························································●  1 lit  <- wrongly lit
    The recording has 4 blocks.

    """
}

test "only blocks that exist are drawn" {
  expect drawn([], 0, 16) == "The recording has 0 blocks.\n"
  expect drawn([1], 5, 16) == "The recording has 1 block.\n"
  expect drawn([1, 2, 4], 1, 16).lines().size == 3
}

test "a block that's fully off or fully on is marked, even if it's the first" {
  expect drawn([each(u64(0), u64.max_value()); 2], 0, 16).count("<- wrongly lit") == 2
}

test "the first block that's marked is the one that the bear names as wrongly lit" {
  kinds = [u64(0), 0b01, 0b10, 0b11, u64.max_value() - 1, u64.max_value()]
  blocks = [each(kinds), each(kinds), each(kinds)]
  marked = drawn(blocks, 0, 16).lines().find_where(line => line.ends_with("<- wrongly lit"))
  _ = whole.receive(blocks) catch refusal {
    match refusal {
      :not_dimmed => expect marked == 0
      :wrongly_lit(block, _, _) => expect marked == block
      else => expect marked is none
    }

    return
  }

  panic("three blocks are too few for a story")
}
