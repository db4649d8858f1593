import system { FakeDisk }
import ./whole

with Fs, Disk = FakeDisk.new()

test "a recording that's cut short as it's read is reported as changed" {
  Fs.files["light"] = List.filled(200_000, u8(1))
  var input = io.reader("light")
  _ = input.fill(block_bytes)
  Fs.files["light"] = List.filled(100_000, u8(1))
  expect read_blocks(input) fails io.Error { reason: :changed, .. }
}

fn drawn(blocks: [u64], from: Size, count: Size) -> Text {
  var text = ""
  draw(blocks, from, count, line => text.add(line.utf8_lossy()))
  text
}

test "slots run from left to right, and a wrongly lit block is marked" {
  expect drawn([0b011, 0b101 << 10, u64(1) << 63, 0b110], 1, 2) == """
    1  ··········●·●···················································  2 lit
    2  ·······························································●  1 lit  <- wrongly lit
    The recording has 4 blocks.

    """
}

test "only blocks that exist are drawn" {
  expect drawn([], 0, 16) == "The recording has 0 blocks.\n"
  expect drawn([1], 5, 16) == "The recording has 1 block.\n"
  expect drawn([1, 2, 4], 1, 16).lines().size == 3
}

test "a block that's fully off or fully on is marked, even if it's the first" {
  expect drawn([each(u64(0), u64.max_value()); 2], 0, 16).count("<- wrongly lit") == 2
}

// Three blocks are too few for a setting of their own, so `show` goes by block 0, like the bear.
test "in three blocks, the first that's marked is the one that the bear names as wrongly lit" {
  kinds = [u64(0), 0b01, 0b10, 0b11, u64.max_value() - 1, u64.max_value()]
  blocks = [each(kinds), each(kinds), each(kinds)]
  marked = drawn(blocks, 0, 16).lines().find_where(line => line.ends_with("<- wrongly lit"))
  _ = whole.receive(blocks) catch refusal {
    match refusal {
      :not_dimmed => expect marked == 0
      :wrongly_lit(block, _, _) => expect marked == block
      else => expect marked is none
    }

    return
  }

  panic("three blocks are too few for a story")
}

fn marked_numbers(blocks: [u64], from: Size, count: Size) -> List<Int> {
  lines = drawn(blocks, from, count).lines()
  List
    .filled_by(lines.size, i => from + i)
    .filter(number => lines[number - from].ends_with("<- wrongly lit"))
}

test "in a whole group, a wrongly lit block 0 is marked, though the bear names block 1" {
  var blocks = whole.send("Fox\n", 2)
  blocks[0] |= 1
  expect marked_numbers(blocks, 0, blocks.size) == [0]
  expect whole.receive(blocks) fails :wrongly_lit(1, 2, 3)
}

test "recordings laid end to end have no marks, whatever their settings" (
  tellings: [(u8, Dimmer); 3],
  from: u8,
) {
  blocks = tellings.flat_map(((size, dimmer)) => whole.send(List.filled(size % 32, size), dimmer))
  expect marked_numbers(blocks, Int(from) % blocks.size, blocks.size) == []
}

// This follows README.md's rule, from block 0 on.
fn plain_marked_numbers(counts: [Int]) -> List<Int> {
  var marked = List<Int>(), setting = counts.first() else return []
  for number, count in counts {
    group = counts[number / 8 * 8..].first_items(8)
    for shared in 1..=63 {
      if group.count(other => other == shared) >= 5 { setting = shared }
    }

    if count != setting or count == 0 or count == 64 { marked.push(number) }
  }

  marked
}

table Glow  | lit: Int {
  off       | 0
  dimmest   | 1
  dim       | 2
  brightest | 63
  on        | 64
}

// Runs of equally bright blocks make groups with and without a setting of their own.
test "a block is marked just if the rule says so, wherever the drawing starts" (
  runs: [(Glow, u8); 9],
) {
  counts = runs.flat_map(((glow, length)) => List.filled(length % 7, glow.lit))
  blocks = counts.map(lit => if lit == 0 { u64(0) } else { u64.max_value() >> (64 - lit) })
  marked = plain_marked_numbers(counts)
  for from in 0..=blocks.size {
    expect marked_numbers(blocks, from, 10) == marked.filter(number => from <= number < from + 10)
  }
}
