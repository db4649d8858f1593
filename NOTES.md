# Notes

## Open questions about the spec
- Does the bear know the dimmer setting? The spec doesn't say, and a child can turn the dial, so
  the bear counts the lit slots of the first block. A block is "wrongly lit" if its count differs
  from the first block's, or if it's fully on or fully off.
- May the dimmer move during a story? It's taken that it may not: such a story is refused.
- Should `send` read every long story twice, to be sure that it hasn't changed? It doesn't, since
  that makes sending to a file 30 to 45% slower. So it misses a write that moves neither the file's
  size nor its times: one through a memory mapping, or within a tick of a coarse disk clock. It then
  exits with 0, and the bear accepts a mixture of the two stories. To close that gap, drop the test
  of `now.changed` in src/storybook.stet.
- Does the bear need a defense against a forger? It's taken that it doesn't. Whoever can write to a
  recording can replace its story, even between `receive`'s two readings, by a change that keeps the
  CRC-64. `receive` then tells the changed story and exits with 0. Always holding the story would
  close the gap between the readings, at the cost of its size in memory.

## Rules that must always hold
1. Over a clean link the bear gets every byte back, at any setting and any story length.
2. The glow never changes: every block has exactly the chosen number of lit slots, including those
   that carry the length, padding or the checksum.
3. The lamp is never fully on or fully off.
4. A story with a wrongly lit block is refused.
5. A story with a failed checksum is refused, and the bear tells no part of a refused story.
6. The report says that a story arrived only if it really made the trip, and came back the same.

## Other rules
- `send` won't write a recording to a terminal, and exits with 2.
- An empty story is a story: it's sent in a frame like any other. An empty recording is refused.
- A recording holds one story. Any block after the story's end has it refused.
- `show` draws damaged recordings too, unless they stop partway through a block. If the first block
  is fully on or fully off, it marks every block as wrongly lit, since there's no setting to match.
- `send` writes a long story's light as it reads the file. If a read fails partway, it exits with 2,
  and the light that it has written is cut short, so the bear refuses it.
- It does the same if the file changes before it has all been read, and `report` also exits with 2.
  A new size or modification time counts as a change. If the file has been touched in another way,
  as by `cp -p`, a rename or a removal, it's read once more, and the story is sent only if it's the
  same.
- If a recording's file changes after the bear has accepted it, `receive` may exit with 2 having
  told only the start of the story. What it has told is as it was accepted, as far as each part's
  size and CRC-64 can show.
