# Storytelling Nightlight

This command simulates a nightlight that blinks bedtime stories to a teddy bear, without the child
ever seeing its glow change. It plays both ends, so that a toy designer can try the idea, and see
how much each brightness carries.

The *lamp* is the nightlight, which sends a story. A story can be any bytes. Time is cut into
*blocks* of 64 *slots*, and in each slot the lamp is on or off. The *dimmer* sets how many of each
block's slots are lit, from 1 to 63, so the glow holds steady. The story is carried by which slots
those are.

A story's *recording* is the light that carries it, written down with a bit for each slot. The
*bear* is the receiver. It reads that light, and either prints the story or refuses it as damaged.

## Sending a story

Build the program with Stet, from the top of this project:

    stet build -o tmp/nightlight && cd tmp

`send` is the lamp, and `receive` is the bear. Each reads a file, or else standard input:

    $ echo "Good night, moon." > story
    $ ./nightlight send story --dimmer 12 > light
    $ ./nightlight receive light
    Good night, moon.

`receive` accepts exactly one recording, with nothing missing and nothing around it:

    $ head -c 16 light | ./nightlight receive
    nightlight: refused: the light stops before the story ends

The dimmer is at 32 unless you set it. If you need a story, `./nightlight invent` makes one up.
`--help` lists the commands, and each command's options.

The exit code is 0 for success, 1 if a story is refused or doesn't arrive, 2 for a bad command line
or input that can't be read, and 3 if the output can't be written.

## An evening of stories

`send` takes several stories, and blinks them in the order given. That's one *round*, and `--times`
repeats it. All of that light is an *evening*, which is just recordings laid end to end. Each time
that a story's recording appears in the light is a *telling* of it.

`listen` is a bear that may come in at any moment. It prints each story once, if it saw a whole
telling of it, at any setting and starting at any slot. `--story N` prints only the Nth story that
it found, and `--log` shows what became of the slots, which are counted from 0:

    $ echo Fox > fox; echo Bear > bear
    $ ./nightlight send fox bear --times 2 | tail -c +11 | ./nightlight listen --log
    nightlight: 432 slots lost
    0-431 lost
    432-943 story 1, 5 bytes, dimmer 32
    944-1455 story 2, 4 bytes, dimmer 32
    1456-1967 story 1, 5 bytes, dimmer 32, again
    2 stories, 3 tellings, 432 slots lost

The bear takes the telling that starts earliest, and goes on from its end. Nothing is mended, so
damage loses each telling that it touches. `listen` exits with 1 if it finds no story, or no story
N.

`send` opens every story before any light. It reads a pipe, or a *short* file of up to 64 KB, just
then, so a later change to that file doesn't matter. It reads a *long* file again for each telling.
If that has been changed, replaced or even just touched, `send` exits with 2 and names it. A pipe or
a file that's given twice, under any name, is one story with two turns.

## The sleep timer

`send --timer N` stops the lamp within N slots. There are a million slots to the simulated second,
and `send` doesn't wait in real time:

    ./nightlight send fox bear --timer 60000000 > light             # round and round for a minute
    ./nightlight send fox bear --timer 60000000 --times 3 > light   # or three rounds, if shorter

N is any whole number from 1 up. The lamp starts no telling that can't end in time. The evening ends
there with exit code 0, even if a later story would fit. If the very first telling doesn't fit,
there's no light, and `send` exits with 2:

    $ ./nightlight send fox --timer 500 > light
    nightlight: --timer is too short: the first telling needs 512 slots

## Looking at the light

`show` draws a recording, with a line for each block:

    $ echo "Good night" | ./nightlight send -d 12 | ./nightlight show -n 3
    0  ●·●●●●●●●●●●●···················································  12 lit
    1  ·●········●●··········●··●········●●····●·········●···●●·····●··  12 lit
    2  ····●··········●··●··●·····●··········●●··●·······●●·······●·●··  12 lit
    The recording has 8 blocks.

It marks a block as "wrongly lit" if that's fully on or fully off, or differs from its group's
setting. The groups are of eight blocks, from block 0 on, wherever `--from` starts the drawing. A
count from 1 to 63 that five or more blocks of a group share is that group's setting. Any other
group keeps the setting before it, which at the start is block 0's count.

## Comparing the settings

`report` sends a story from the lamp to the bear at all 63 settings. The seconds are the simulated
lamp's, and on four cores this whole report takes about 0.15 s:

    $ ./nightlight invent --bytes 4000000 | ./nightlight report
    A story of 4,000,331 bytes, in blocks of 64 slots, at 1,000,000 slots a second.

    dimmer   glow  bits/block     blocks  seconds  story
         1   1.6%           6  5,333,800  341.363  arrived  ███
         2   3.1%          10  3,200,280  204.818  arrived  █████
         …
        32  50.0%          60    533,384   34.137  arrived  ██████████████████████████████
         …
        63  98.4%           6  5,333,800  341.363  arrived  ███

    It arrived whole at 63 of 63 settings.

## Limits

- The bear takes each telling's setting from its first block, so the dimmer may not move within one.
- To `show`, five blocks of a group that are wrong alike look like a turn of the dimmer. It marks
  the group's good blocks, and not those.
- A story can be crafted so that its light contains another's telling. If the outer one isn't whole,
  the inner one counts, and `listen` tells a story that the lamp was never given.
- `send` doesn't read an untouched file ahead of its first telling, so until that ends, it knows of
  a write only by the file's size and times. A write that's already under way when `send` starts, as
  by `dd conv=notrunc`, can go unnoticed. So can one through a memory mapping, or within a tick of a
  coarse disk clock. The bear may then accept a half-written story, or a mixture of two. Later
  tellings are also compared with the first, by their CRC-64.
- The bear has no defense against a forger. Whoever can write to a recording can replace its story,
  even between `receive`'s two readings, by a change that keeps the CRC-64.
- The timer doesn't stop `send` reading a pipe that never ends. It sends no light, and fills the
  memory. Don't try this without a bound on the pipe or the memory.
- A crafted story can cost `listen` far more memory than its light. One of 4 MB, with its first
  block cut, took 1.4 GB for 43 MB of light at dimmer 1.

## Speed and memory

`bench/load.sh tmp/nightlight` measures the report and the table below. All the figures are from
four cores with AVX-512, on a shared machine whose times vary by about a third. A report on 32 MB
takes 1.2 s and 7 MB. A story of 200 MB takes this much:

| Dimmer | `send` to a file | `receive` from a file | Both, through a pipe |
|-|-|-|-|
| 1 or 63 | 0.7 s, 9 MB | 0.27 s, 223 MB | 1.4 s, 221 MB |
| 8 | 0.15 s, 14 MB | 0.19 s, 14 MB | 0.39 s, 217 MB |
| 32 | 0.11 s, 12 MB | 0.16 s, 15 MB | 0.30 s, 225 MB |

At 1 and 63 the light comes to 2.1 GB, and most of the time is the system's, copying it. Without
AVX-512 the report takes five or six times as long.

An hour of light at 32 takes about 0.45 s through a pipe with a 3 MB story, and under 0.3 s with
short ones, in memory that doesn't grow with the timer. `send` works out the light of each story of
up to 64 KB once, and keeps it, until that has cost 16 MB more than the stories themselves. Any
further ones are worked out for each telling, which is slower.

`listen` uses one core, and waits for the light to end. It takes under 0.1 s for a whole telling of
4 MB. If no telling is whole, it has to try every slot. Then 4 MB of made-up stories take 0.1 s at
32, and under 2 s at 1 or 63. Zeros take up to about 3 s. The time grows in step with the light.

`show` and `listen` hold all of the light in memory, and `listen` also holds the stories, and what
it has decoded. For one story of 200 MB at 32, that comes to 610 MB. The others hold a story when
they have to:
- `send` and `report` hold one that comes through a pipe, since a frame begins with its length. So
  they do if standard input is a file that has been partly read. `send` holds all such stories, and
  those of up to 64 KB, for the whole evening.
- `receive` holds it until the bear has accepted it. But with four cores or more, and a dimmer from
  8 to 56, it reads a file twice instead, which is just as quick.

## The format

1. The story is framed: its length in 8 bytes, the story, zeros, and then the CRC-64/XZ of all that
   in 8 bytes. Numbers have their lowest byte first. There are just enough zeros to make the frame a
   multiple of w bytes, where w = floor(log2 C(64, dimmer)).
2. The frame is cut into numbers of w bits, lowest bit first.
3. Each number is the rank of a block. If its lit slots are s1 < s2 < …, counted from 0, the rank is
   C(s1, 1) + C(s2, 2) + ….
4. A recording has 8 bytes for each block, with slot 0 in the first byte's lowest bit.

## What's proved

The proofs are about the code that the commands run, vector code included. They hold for any story,
at any setting, however the story and its light are cut into pieces. src/recording.stet defines a
story's recording, from the definitions in src/frame.stet, src/digits.stet and src/numbering.stet.
The lemmas are in src/proofs/.

The proofs trust Stet's standard library: for example, that its CRC-64 is right, and that work on
several cores gives the same result as on one. Where several cores print, each write is proved, and
the output is taken to be those writes, end to end.

### The lamp
- Every block that `send` prints has exactly the chosen number of lit slots, even if the run then
  fails. No block is fully on or fully off.
- When `send` succeeds, it has printed one or more whole recordings, and nothing else.
- The light never lasts longer than the timer. The timer is refused as too short only if the first
  telling doesn't fit, and then there's no light.
- The lamp doesn't stop early, unless the run fails. It sends as many tellings as there are stories
  times rounds, or else goes on until the next telling would end after the timer.

### The bear
- It accepts a story only if every block has the same number of lit slots. It never accepts an empty
  recording, or one with a block that's fully on or fully off.
- What it accepts is exactly the recording of the story that it returns, with that story's length,
  padding and checksum.
- A clean link gives every byte back: a bear that has the right setting accepts any story's
  recording, and returns that story.
- Turning bytes into blocks, and blocks into bytes, never crashes or hangs, however damaged the
  light is.

### `receive`
- It prints nothing until the bear has accepted the story. If it has held the story, it then prints
  exactly the one that was accepted.
- If it reads the file a second time, each part that it prints has the size and the CRC-64 of the
  same part of the accepted story. If it succeeds, and the light was the same both times, it has
  printed exactly that story.

### `listen`
- Every story that it prints had a whole telling in the light. It prints each once, in the order of
  the first tellings that it took, or with `--story N` just the Nth.
- It misses no story that had a whole telling, from any slot and at any setting, unless that telling
  starts inside an earlier one that it took. The tellings that it takes don't overlap.
- It fails if it has found no story, or no story N. Its last step, which prints what it found,
  refuses for no other reason, and a refusal prints no story.

### `show`
- Its choice of marks spares every group of eight that's evenly lit at some setting, as all the
  groups of a recording are. It includes every block that's fully on or fully off.

### `report`
- A setting's line says "arrived" only if the bear accepted the same bytes, and every block had the
  chosen number of lit slots. That's so for any light that the trip might have carried.
- Its link is clean, so every story does arrive at all 63 settings.

## What's checked as it's built or run

- The build checks every entry that's used in the tables of binomials, patterns, guesses and
  layouts. The proofs start from those checks, and not from the code that fills the tables.
- Each run checks that stretches of light reach the bear in order, that a frame gets as many bytes
  as its length says, and that a second reading has as many parts as the first. `send` checks that a
  story keeps its size, that a kept recording has the evening's setting, and that several cores
  print no more of a telling than the timer allowed for. Each run also checks any index or sum that
  the compiler couldn't prove safe. A failure there is a panic.

## What's only tested

### Every command
- The tests check that a command reads all of its input, from a file or a pipe. The proofs start
  from the bytes that the lamp or the bear is given.
- They check that it succeeds on good input. The proofs would let it stop with an error or a
  refusal, even after the bear has accepted a story. Nor do they rule out a crash or a hang, outside
  the code that turns bytes into blocks and back.
- They check how it reads its options, such as the timer's number, and its messages and exit codes.
- They check that the proofs' definitions match the format above, against plain versions and a bear
  in Python. slow/library.sh sends 200 MB, and compares the recordings with those of the program
  before it was tuned.

### The lamp
- Each recording is of the story whose turn it is, in the order given, and a pipe or a file that's
  given twice is told twice. test/names.py draws such rounds.
- With a timer, each telling is in its usual place, and no story is read that there's no time for.
  test/timer.py compares whole evenings with and without a timer.
- Every story is opened before any light, and there may be more long stories than open files.
- Every telling is of the story that `send` first opened, and `send` stops if a long story's file
  changes, as `report` does. The tests draw changes to a simulated file, and test/changing.py
  changes real ones under the built program. "Limits" above says which changes are missed.
- Short stories are quick to send. test/nights.py times them against a long one, and slow/nights.sh
  does so for a whole hour of light. Their memory was only measured by hand.

### The bear
- `receive` gives the bear the first block's setting. A wrong one could only have a story refused.
- A second reading of an unchanged file succeeds.
- The checksum catches a block that's been swapped for another just as bright. A CRC-64 catches any
  one such block, and misses wider random damage about once in 2^64 times.
- The reason for a refusal is the one that a plain bear gives, on damaged light.
- `listen`'s log and its count of lost slots are right. The count, and the tellings that the log is
  written from, are compared with a plain bear's, on evenings with damage, noise and turns of the
  dimmer.
- `listen` finishes in good time. test/evening.py gives it 4 MB with no whole telling, and
  slow/evenings.sh does so at every setting.

### The other commands
- `show` follows the rest of its rule for marks, and draws the blocks and the marks rightly.
- The rest of `report`'s table is right, and `invent` makes up whole stories.
