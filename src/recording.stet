// A recording of the light, as it's kept in a file or passed through a pipe. It has a bit for each
// slot and nothing else: eight bytes to a block, lowest bit first.
import io

const block_bytes = 8

// A recording can be ten times the size of its story, so it's converted a piece at a time.
const piece_blocks = 8192

pub type PartialBlock {}

pub fn write(blocks: [u64], add: fn([u8]) fails io.Error) {
  var bytes = List<u8>()
  for piece in blocks.chunks(piece_blocks) {
    bytes.clear()
    for block in piece { bytes.put_le64(block) }
    add(bytes)
  }
}

pub fn read_blocks(take input: io.Reader) -> List<u64> {
  var blocks = List<u64>()
  while input.fill(block_bytes) >= block_bytes {
    whole_bytes = input.buffered().size / block_bytes * block_bytes
    blocks.append(input.buffered()[..whole_bytes].load_le64s(block => block))
    input.skip(whole_bytes)
  }

  if not input.buffered().is_empty() { fail PartialBlock {} }
  blocks
}
