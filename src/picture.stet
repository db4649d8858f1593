// Reads a recording's blocks for `show`, and draws them in slow motion, with a line for each.
import io
import ./binomials { block_slots }
import ./dimmer { Dimmer }
import ./packing { group_size }
import ./recording { block_bytes }
import ./shrinking { noticing_shrinks }

pub type PartialBlock {}

pub fn read_blocks(take input: io.Reader) -> List<u64> {
  var blocks = List<u64>()
  while noticing_shrinks(() => input.fill(block_bytes)) >= block_bytes {
    whole_bytes = input.buffered().size / block_bytes * block_bytes
    blocks.append(input.buffered()[..whole_bytes].load_le64s(block => block))
    input.skip(whole_bytes)
  }

  if not input.buffered().is_empty() { fail PartialBlock {} }
  blocks
}

// Draws up to `count` blocks, starting at number `from`. Each line ends with the block's count of
// lit slots, and is marked if it's fully on or off, or differs from its group's setting.
pub fn draw<E>(blocks: [u64], from: Size, count: Size, add: fn([u8]) fails E) {
  number_width = "{blocks.size}".size
  for i, is_marked in marks(blocks, from, count) {
    number = from + i
    block = blocks[number]
    lit = block.count_ones()
    mark = if is_marked { "  <- wrongly lit" } else { "" }
    add("{"{number}".pad_start(number_width)}  {slots(block)}  {lit} lit{mark}\n")
  }

  add("The recording has {blocks.size.with_noun("block", "blocks")}.\n")
}

// Whether this block's group is whole, and evenly lit at some setting, as a recording's groups are.
spec fn is_in_sound_group(blocks: [u64], number: Int) -> Bool {
  start = number / group_size * group_size
  lit = blocks[number].count_ones()
  start + group_size <= blocks.size
    and 1 <= lit <= 63
    and every block in blocks[start..start + group_size] { block.count_ones() == lit }
}

// Says which of the blocks that are drawn are wrongly lit.
fn marks(blocks: [u64], from: Size, count: Size) -> List<Bool> {
  claim result.size == max(min(count, blocks.size - from), 0)

  // Undamaged light has no marks, whatever came before it.
  claim every i, is_marked in result {
    if is_in_sound_group(blocks, from + i) { not is_marked }
  }

  claim every i, is_marked in result {
    if blocks[from + i].count_ones() is 0 | 64 { is_marked }
  }

  var marked = List<Bool>()
  if from >= blocks.size { return marked }
  var setting = setting_before(blocks, from / group_size)
  for number in from..min(from + count, blocks.size) {
    setting = shared_setting(blocks, number / group_size) else setting
    lit = blocks[number].count_ones()
    marked.push(lit != setting or lit is 0 | 64)
  }

  marked
}

// The setting that a group keeps if it has none of its own.
fn setting_before(blocks: [u64], group: Size) -> Int {
  for earlier in reverse 0..group {
    if shared_setting(blocks, earlier) is some(setting) { return setting }
  }

  blocks[0].count_ones()
}

// The setting that five or more of a group's blocks share. The last group may be short.
fn shared_setting(blocks: [u64], group: Size) -> Dimmer? {
  members = blocks[group * group_size..].first_items(group_size)
  for block in members {
    lit = block.count_ones()
    if members.count(other => other.count_ones() == lit) >= 5 { return Dimmer.of(lit) }
  }

  none
}

fn slots(block: u64) -> Text {
  var line = ""
  for slot in 0..block_slots {
    line.add(if (block >> slot) & 1 == 1 { "●" } else { "·" })
  }

  line
}
