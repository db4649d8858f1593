# Notes

## Open questions about the spec
None.

## Rules that must always hold
1. Over a clean link the bear gets every byte back, at any setting and any story length.
2. The glow never changes, and the lamp is never fully on or fully off. Every block of an evening
   has exactly the chosen number of lit slots, including those that carry the length, padding or the
   checksum.
3. A story with a wrongly lit block or a failed checksum is refused, and the bear tells no part of
   it. To the bear, a block is wrongly lit if its count of lit slots differs from that of its
   telling's first block, or if it's fully on or fully off.
4. The report says that a story arrived only if it really made the trip, and came back the same.
5. `listen` tells nothing but stories that had a whole telling in the light, each once. It misses no
   story that had one, whatever came before or after, unless that telling overlaps an earlier one
   that it took. A whole telling inside a broken one is a story of its own.
6. The light never lasts longer than the timer. Every telling that would have ended by then is sent,
   in its usual place, just as without the timer.
7. When `send` succeeds, its light is one or more whole tellings and nothing else.
8. Within an evening, every whole telling of a story is of the story that `send` first opened. If
   `send` can't read a long story's file, or finds that it has been touched in any way, even by a
   rename, a removal or `chmod`, it exits with 2 and names the file. A telling that hadn't begun
   isn't sent, and one that's under way is cut short, so the bear refuses it. `send` only looks at
   the file again for a telling that it has time for.
9. `show` marks no block of undamaged recordings laid end to end, whatever their settings.

## Other rules
- `send` won't write a recording to a terminal, and exits with 2.
- If the output's reader goes away, a command ends quietly with 141. But where SIGPIPE is ignored,
  `invent`, `show` and `report` say that the output is incomplete, and exit with 3.
- An empty story is a story: it's sent in a frame like any other.
- A terminal that's given to `send` twice is read once, like a pipe. Which names lead to the same
  thing is settled when `send` starts.
- A timer of 2^63 slots or more counts as 2^63 - 1, which is 292,000 years of light. A `--times` of
  2^63 or more is a bad command line.
- If a recording's file changes after the bear has accepted it, `receive` may exit with 2 having
  told only the start of the story.
- `listen` says how many slots were lost with `--story` and `--log` too, and before a refusal. Empty
  light has no story and no lost slots, so its log is just the totals.
- `show` draws damaged recordings too, unless they stop partway through a block. A last group of
  fewer than eight blocks still needs five alike to have a setting of its own.
- `report` exits with 2 if a long story's file gets a new size or modification time before it has
  all been read. If it has been touched in another way, it's read once more, and has to be the same.
