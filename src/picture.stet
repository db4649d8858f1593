// Draws the light in slow motion, with a line for each block.
import ./binomials { block_slots }
import ./dimmer { Dimmer }

// Draws up to `count` blocks, starting at number `from`. Each line ends with the block's count of
// lit slots, and is marked if it's fully on or off, or the first block of all has a different
// count.
pub fn draw<E>(blocks: [u64], from: Size, count: Size, add: fn([u8]) fails E) {
  number_width = "{blocks.size}".size
  for number in from..min(from + count, blocks.size) {
    block = blocks[number]
    lit = block.count_ones()
    mark = if Dimmer.of(blocks[0].count_ones()) == lit { "" } else { "  <- wrongly lit" }
    add("{"{number}".pad_start(number_width)}  {slots(block)}  {lit} lit{mark}\n")
  }

  add("The recording has {blocks.size.with_noun("block", "blocks")}.\n")
}

fn slots(block: u64) -> Text {
  var line = ""
  for slot in 0..block_slots {
    line.add(if (block >> slot) & 1 == 1 { "●" } else { "·" })
  }

  line
}
