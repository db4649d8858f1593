# Notes

## Open questions about the spec
None.

## Rules that must always hold
1. Over a clean link the bear gets every byte back, at any setting and any story length.
2. The glow never changes: every block has exactly the chosen number of lit slots, including those
   that carry the length, padding or the checksum. That's so for every block of an evening.
3. The lamp is never fully on or fully off.
4. A story with a wrongly lit block is refused.
5. A story with a failed checksum is refused, and the bear tells no part of a refused story. A
   whole telling inside a broken one is a story of its own, which `listen` does tell.
6. The report says that a story arrived only if it really made the trip, and came back the same.
7. `listen` tells nothing but stories that had a whole telling in the light, each once. A telling is
   a run of slots that's exactly the recording of some story, at some setting, from any slot on.
8. It misses no story that had one, whatever came before or after, unless that telling overlaps an
   earlier one that it took.
9. The light never lasts longer than the timer.
10. Every telling that would have ended by then is sent, in its usual place, just as without the
    timer.
11. When `send` succeeds, its light is one or more whole tellings and nothing else, with or without
    a timer.
12. Within an evening, every whole telling of a story is the same story: the one that `send` first
    opened. If that can't be, `send` exits with 2 and names the file.
13. `show` marks no block of undamaged recordings laid end to end, whatever their settings.

## Other rules
- `send` won't write a recording to a terminal, and exits with 2.
- An empty story is a story: it's sent in a frame like any other. An empty recording is refused.
- `receive` accepts exactly one telling. Any block after the story's end has it refused.
- To the bear, a block is "wrongly lit" if its count of lit slots differs from that of its telling's
  first block, or if it's fully on or fully off. `show` has its own rule, which README.md gives.
- `show` draws damaged recordings too, unless they stop partway through a block. A last group of
  fewer than eight blocks still needs five alike to have a setting of its own.
- `send` writes a long story's light as it reads the file. If a read fails partway, it exits with 2,
  and the light that it has written is cut short, so the bear refuses it.
- It does the same if that file has been touched in any way since `send` first opened it, even by
  a rename, a removal or `chmod`. If that was before the telling began, none of it is sent.
- `report` exits with 2 if its file gets a new size or modification time before it has all been
  read. If it has been touched in another way, it's read once more, and has to be the same.
- `send` opens every story before any light, and exits with 2 if it can't. It reads a pipe, or a
  file of up to 64 KB, just then, so a later change to such a file doesn't matter. It opens a longer
  file again for each telling.
- A terminal that's given twice is read once, like a pipe. Which names lead to the same thing is
  settled when `send` starts.
- A timer of 2^63 slots or more counts as 2^63 - 1, which is 292,000 years of light.
- `send` doesn't open a file again for a telling that it has no time for, so a change to that file
  isn't an error.
- `listen` says how many slots were lost with `--story` and `--log` too, and before a refusal. Empty
  light has no story and no lost slots, so its log is just the totals.
- If a recording's file changes after the bear has accepted it, `receive` may exit with 2 having
  told only the start of the story. What it has told is as it was accepted, as far as each part's
  size and CRC-64 can show.
