// Draws the light in slow motion, with a line for each block.
import ./binomials { block_slots }
import ./dimmer { Dimmer }
import ./packing { group_size }

// Draws up to `count` blocks, starting at number `from`. Each line ends with the block's count of
// lit slots, and is marked if it's fully on or off, or the first block of all has a different
// count.
pub fn draw<E>(blocks: [u64], from: Size, count: Size, add: fn([u8]) fails E) {
  number_width = "{blocks.size}".size
  for i, is_marked in marks(blocks, from, count) {
    number = from + i
    block = blocks[number]
    lit = block.count_ones()
    mark = if is_marked { "  <- wrongly lit" } else { "" }
    add("{"{number}".pad_start(number_width)}  {slots(block)}  {lit} lit{mark}\n")
  }

  add("The recording has {blocks.size.with_noun("block", "blocks")}.\n")
}

// Whether this block's group is whole, and evenly lit at some setting, as a recording's groups are.
spec fn is_in_sound_group(blocks: [u64], number: Int) -> Bool {
  start = number / group_size * group_size
  lit = blocks[number].count_ones()
  start + group_size <= blocks.size
    and 1 <= lit <= 63
    and every block in blocks[start..start + group_size] { block.count_ones() == lit }
}

// Says which of the blocks that are drawn are wrongly lit.
fn marks(blocks: [u64], from: Size, count: Size) -> List<Bool> {
  claim result.size == max(min(count, blocks.size - from), 0)

  // Undamaged light has no marks, whatever came before it.
  claim every i, is_marked in result {
    if is_in_sound_group(blocks, from + i) { not is_marked }
  }

  claim every i, is_marked in result {
    if blocks[from + i].count_ones() is 0 | 64 { is_marked }
  }

  var marked = List<Bool>()
  for number in from..min(from + count, blocks.size) {
    marked.push(Dimmer.of(blocks[0].count_ones()) != blocks[number].count_ones())
  }

  marked
}

fn slots(block: u64) -> Text {
  var line = ""
  for slot in 0..block_slots {
    line.add(if (block >> slot) & 1 == 1 { "●" } else { "·" })
  }

  line
}
