# Reviews

## 2027-01-06, after the sleep timer (4c918b3)

One bug, in `send`. It shows with `--times` as well as `--timer`. I found none in the timer itself.

### Bug: copy a new story over a long one, and the rest of the evening tells an empty story

    nightlight invent --bytes 100000 > story
    nightlight invent --bytes 100000 --seed 2 > new
    nightlight send story --timer 600000000 > light &
    sleep 0.02; cp new story; wait $!; echo $?
    nightlight listen --log light | grep -v again

**The right answer:** `send` exits with 2, or goes on with the whole new story. NOTES.md says that a
file over 64 KB is opened again for each telling, and "if that has changed since the last, the new
story is sent whole". The evening's ticket allowed only exit code 2, or a whole story, old or new.

**What it did:** it exited with 0 and no message. Every telling after the `cp` was of an empty
story, though the file held all 100,263 bytes for nearly all of that time. The new one was never sent.

    0-858111 story 1, 100494 bytes, dimmer 32
    104689664-104690175 story 2, 0 bytes, dimmer 32
    2 stories, 967525 tellings, 0 slots lost

That happened in 222 of 240 runs, with `cp` or `invent > story`, alone or among other stories. The
other 18 exited with 2. To see it without a race, hold up the output of `send big story --times 5`,
where `big` has 3 MB. Empty `story` during the first telling of `big`, and fill it during the
second. All five of its tellings are empty, though the last four began after it was whole again.

NOTES.md's line on files of up to 64 KB could be stretched to cover this. I count it as a bug, since
both stories are longer than that, and the tellings aren't all the same, as that line promises.

### Known gaps, for the owner to decide

- **The timer cuts the last telling short** (NOTES.md's open question). That can be the whole
  evening: with a 3 MB story, `send -d 1 --timer 60000000` exits with 0 and no message, and the bear
  hears nothing.
- **A cut telling can cost the bear the whole one after it,** with ordinary stories and a clean
  link, if two evenings are joined. After `invent --seed 54 > s` and `echo Fox > fox`,
  `(send s -d 1 --timer 46591; send fox -d 1) | listen` tells `s`, and counts Fox's slots as lost.
  Fox's first block happens to be the one that `s` lacks, so the two overlap, as rule 8 allows. This
  happened for 4 of 199 seeds, at dimmer 1 with just the last block cut.
- **The timer can expose a crafted inner telling.** Take 52 bytes, the 60-byte frame of `Boo\n`, and
  100 more. With `--timer 1024`, `listen` tells "Boo". The owner accepted this limit before there
  was a timer, when it took damage or a late start.
- The owner has also accepted these two, and both still happen, with exit code 0. A write through a
  memory mapping during `send` has the bear accept a mixture of two stories. A change that keeps the
  CRC-64, made as `receive` reads a file again, is printed.

### What else I tried, and found right

- 1,260 timed evenings at all 63 settings, against a lamp in Python written from README.md's format.
  They had empty stories, huge `--times`, and timers at and beside the ends of blocks and tellings.
- 1,053 timed evenings against untimed light, with stories at and beside 64 KB and the lamp's piece
  sizes, from files and pipes, on one to four cores.
- `listen` and its log on 600 evenings with noise, flipped slots, odd starts and turns of the dial.
- Odd timer numbers, missing files, folders, links, closed or partly read input, a full disk, a
  recording as a story, and `send` appending to its own story.
- A story cut short, removed or replaced by a rename during a timed evening, and a recording cut
  short during `receive`.
- Speed. `listen` took under 4 s on nine kinds of patterned 4 MB story with no whole telling, at
  seven settings. Eight simulated hours of a 3 MB story took 2 s to send. Half an hour of a 4-byte
  story took 9 s.

## 2027-01-07, a second look at the same code (5ec8b20)

The bug above hasn't been fixed. I found no other.

### Bug, still there: a long story that's overwritten stays empty, or cut short, all evening

    nightlight invent --bytes 100000 > story
    nightlight invent --bytes 100000 --seed 2 > new
    rm -f light; nightlight send story --timer 600000000 > light &
    until [ -s light ]; do :; done; cp new story; wait $!; echo $?
    nightlight listen --log light | grep -v again

**The right answer:** `send` exits with 2, or goes on with the whole new story. NOTES.md says that
if a file over 64 KB "has changed since the last [telling], the new story is sent whole".

**What it did:** in 36 of 40 runs it exited with 0 and no message. It told an empty story for the
rest of the evening, and never the new one. The other 4 exited with 2.

It can also be the start of the new story, which the bear accepts as whole. Hold up the output of
`send big story --times 5`, where `big` has 3 MB. Write the first 4,096 or 65,536 bytes of `new` to
`story` during the first telling of `big`, and all of `new` during the second. All five tellings of
`story` have just that start, with exit code 0. With 65,537 bytes, the last four are whole.

### For the owner to decide

- **A whole night of very short stories is slow to send.** With `--timer 28800000000`, which is
  eight hours, README.md's `fox` and `bear` took 140 s through a pipe. One 525-byte story took 33 s,
  and a 3 MB story took 3 s, for the same 3.6 GB of light.
- **A long story that's replaced by a short one can't be changed again.** Rename a 4-byte file over
  it during an evening, and later a long one: the 4-byte story is told to the end. NOTES.md's line
  on files of up to 64 KB allows that.
- **`--times` above 2^63 - 1 is a bad command line,** even with a timer, though `--timer` takes any
  number and the ticket says that "a huge `--times` costs nothing".
- I tried each of the known gaps above, and all five still happen.

### What else I tried, and found right

- All 63 settings against a lamp in Python written from README.md's format, with ranks at and beside
  the binomials. `send` and `receive` also ran under valgrind, which hides AVX-512.
- 756 timed evenings, with timers at and beside the ends of blocks and tellings.
- Stories at the edges of the piece sizes, on one to four cores, heard by `listen` from odd slots.
  `receive` refused all 2,835 copies that were cut, lengthened, doubled or damaged.
- A 4.4 GB story through `send`, `receive` and `listen`, and 3,000 long stories with 64 open files.
- Pipes that stall for over two minutes, non-blocking pipes, sockets, signals, closed input and
  output, files in /proc and /sys, `..` after a link, odd file names and odd timer numbers.
- `listen` on ten kinds of 4 MB story with no whole telling, at eight settings: 2.1 s at most.

## 2027-01-07, a third look at the same code (305249e)

I found no new bug. The one above hasn't been fixed.

### Bug, still there: a long story that's overwritten stays empty all evening

The input and the right answer are as in the last review. In 38 of 40 runs, `send` exited with 0 and
told an empty story for the rest of the evening. With a 4-byte `new`, it did so in 37 of 40. With
the story on standard input, as in `send --timer 600000000 < story`, all 40 runs exited with 2.

### For the owner to decide

- **An ordinary write can also have the bear accept a mixture of two stories.** README.md's limit
  names only a memory mapping and a coarse disk clock. Overwrite a 200 MB story with another of that
  size by `dd if=new of=story bs=200M conv=notrunc`, and start `send story` as soon as the file's
  time moves. With `dd` at `nice -n 5` on a busy core, `send` and `receive` exited with 0 in 20 of 20
  runs, and the story was neither the old nor the new. On an idle machine, all 40 told the new one.
- **`show` calls a sound telling wrongly lit if the dial was turned before it.** With
  `(send fox -d 2; send bear -d 32) | show -n 99`, it marks all 8 of Bear's blocks, though `listen`
  loses none. NOTES.md judges a block by "its telling's first block", so none is wrongly lit. But
  the evening's ticket says that `show` is unchanged, so it may be NOTES.md that should change.
- **A pipe that's named twice is an empty story the second time.**
  `echo Fox | send /dev/stdin bear /dev/stdin` tells Fox, Bear and an empty story, and exits with 0.
  `cat` does the like, but NOTES.md says that once a pipe is read, "every telling of that story is
  the same". A named pipe that's given twice waits for a second writer.
- **The timer doesn't stop a pipe that never ends.** `yes | send --timer 1000` sent no light, and
  was killed with 137 in under 20 s, seemingly for want of memory. README.md does say that a piped
  story is held, since its length comes first. Take care in trying this one.
- **A crafted story can cost `listen` far more memory than its light.** With its first block cut, a
  4 MB story took 1.4 GB, for 43 MB of light at dimmer 1. It's `x` and then 6-bit numbers: for each
  s from 0 to 63, 64 copies of s + (0, 27, 28, 11, 0, 0, 0, 0, 0, 0, 0), none above 63, and then 63s
  to the end. The ordinary files of that size that I measured took under 100 MB.

### What else I tried, and found right

- 996 hand-made recordings over all 63 settings: false lengths up to 2^64 - 1 and wrong padding,
  each with a good checksum, patterns that the lamp never uses, and inverted light. `receive` refused
  each, and `listen` found just the whole telling after it.
- `show`'s drawings at every setting, and `report`'s numbers for ten sizes, against Python.
- `send`, its timer and `receive` with `STET_CORES` from 5 to 256, against one core's light.
- A program, a database, a tar archive, sound and a gray ramp as stories, heard late at eight
  settings. With no whole telling, 4 MB of the archive took under 3 s at each of the 63 settings.
  That grows in step with the light: 128 MB took 55 s at dimmer 14.
- `listen` on eight hours of light, 3.6 GB: 5 s for long stories, and 12 s and 5.2 GB for 56 million
  short tellings. 80,000 different stories in a round, and 300,000 tellings of one long file, during
  which `send` stayed at 13 MB.
- Stories typed at a terminal, removed or in-memory files as input and output, a link that's pointed
  elsewhere during an evening, a working folder that's renamed, a limit on file size, and a full or
  closed standard error.
