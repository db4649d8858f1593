# Notes

## Open questions about the spec
- Does the bear know the dimmer setting? The spec doesn't say, and a child can turn the dial, so
  the bear counts the lit slots of the first block. A block is "wrongly lit" if its count differs
  from the first block's, or if it's fully on or fully off.
- May the dimmer move during a story? It's taken that it may not: such a story is refused.

## Rules that must always hold
1. Over a clean link the bear gets every byte back, at any setting and any story length.
2. The glow never changes: every block has exactly the chosen number of lit slots, including those
   that carry the length, padding or the checksum.
3. The lamp is never fully on or fully off.
4. A story with a wrongly lit block is refused.
5. A story with a failed checksum is refused, and the bear tells no part of a refused story.
6. The report says that a story arrived only if it really made the trip, and came back the same.

## Other rules
- `send` won't write a recording to a terminal, and exits with 2.
- An empty story is a story: it's sent in a frame like any other. An empty recording is refused.
- A recording holds one story. Any block after the story's end has it refused.
- `show` draws damaged recordings too, unless they stop partway through a block.
- `send` writes a long story's light as it reads the file. If a read fails partway, it exits with 2,
  and the light that it has written is cut short, so the bear refuses it.
- It does the same if the file changes before it has all been read, and `report` also exits with 2.
  A change is noticed by the file's size and times, so adding to it, renaming it or changing its
  permissions counts too. Removing it, or moving another file to its name, doesn't. A change
  that keeps the size is missed if the disk's clock hasn't ticked since the one before.
- If a recording's file changes after the bear has accepted it, `receive` may exit with 2 having
  told only the start of the story. What it has told is as it was accepted, as far as each part's
  size and CRC-64 can show.
