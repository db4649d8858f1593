# Storytelling Nightlight

A simulated nightlight blinks bedtime stories to a teddy bear, and the child never sees its glow
change. Time is cut into blocks of 64 on-or-off slots, and the dimmer says how many of them are lit,
from 1 to 63. The story is carried by *which* slots are lit.

## Running it

    stet build -o tmp/nightlight && cd tmp

    ./nightlight invent > story                   # make up a story
    ./nightlight send story --dimmer 12 > light   # the lamp blinks it
    ./nightlight receive light                    # the bear tells it back
    head -c 80 light | ./nightlight receive       # a damaged story is refused

`show` draws the light, and `report` sends a story at all 63 settings:

    $ echo "Good night" | ./nightlight send -d 12 | ./nightlight show -n 3
    0  ●·●●●●●●●●●●●···················································  12 lit
    1  ·●········●●··········●··●········●●····●·········●···●●·····●··  12 lit
    2  ····●··········●··●··●·····●··········●●··●·······●●·······●·●··  12 lit
    The recording has 8 blocks.

    $ ./nightlight invent --bytes 4000000 | ./nightlight report
    A story of 4,000,331 bytes, in blocks of 64 slots, at 1,000,000 slots a second.

    dimmer   glow  bits/block     blocks  seconds  story
         1   1.6%           6  5,333,800  341.363  arrived  ███
         2   3.1%          10  3,200,280  204.818  arrived  █████
         …
        32  50.0%          60    533,384   34.137  arrived  ██████████████████████████████
         …
        63  98.4%           6  5,333,800  341.363  arrived  ███

    It arrived whole at 63 of 63 settings.

The seconds are the simulated lamp's. On four cores, that whole report takes about 0.15 s. A story
can be any bytes.

The exit code is 1 if a story is refused or doesn't arrive, 2 for a bad command line or input that
can't be read, and 3 if the output can't be written.

## Speed and memory

`bench/load.sh tmp/nightlight` measures these. They're from four cores with AVX-512, on a shared
machine whose times vary by about a third. A report on 32 MB takes 1.2 s and 7 MB. For 200 MB:

| Dimmer | `send` to a file | `receive` from a file | Both, through a pipe |
|-|-|-|-|
| 1 or 63 | 0.7 s, 9 MB | 0.27 s, 223 MB | 1.4 s, 221 MB |
| 8 | 0.15 s, 14 MB | 0.19 s, 14 MB | 0.39 s, 217 MB |
| 32 | 0.11 s, 12 MB | 0.16 s, 15 MB | 0.30 s, 225 MB |

At 1 and 63 the light comes to 2.1 GB, and most of the time is the system's, copying it. Without
AVX-512 the report takes five or six times as long.

Only `show` holds a whole recording in memory. The others hold the story when they have to:
- `send` and `report` hold one that comes through a pipe, since a frame begins with its length.
- `receive` holds it until the bear has accepted it. But with four cores or more, and a dimmer from
  8 to 56, it reads a file twice instead, which is just as quick.

## The format

1. The story is framed: its length in 8 bytes, the story, zeros, and then the CRC-64/XZ of all that
   in 8 bytes. Numbers have their lowest byte first. There are just enough zeros to make the frame a
   multiple of w bytes, where w = floor(log2 C(64, dimmer)).
2. The frame is cut into numbers of w bits, lowest bit first.
3. Each number is the rank of a block. If its lit slots are s1 < s2 < …, counted from 0, the rank is
   C(s1, 1) + C(s2, 2) + ….
4. A recording has 8 bytes for each block, with slot 0 in the first byte's lowest bit.

The bear takes the dimmer's setting from the first block.

## What's proved

- `receive` prints nothing to standard output until a bear's verdict has accepted the story. That
  the verdict is right is only tested.
- When the bear's search of some blocks finds none that's wrongly lit, they all have the expected
  number of lit slots. No block is ranked unless it has. That this search sees every block, and that
  what it finds has the story refused, are only tested.
- The numbers that the lamp cuts from a frame fit in a block's width.
- Of the plain framing code in src/plain_frame.stet: a story that's framed and then unframed comes
  back the same, at any length and any setting, and nothing but a story's exact frame is accepted.
  The program doesn't run that code. Its own, which takes a frame in pieces, is tested against it.

## What's only tested

- Turning a frame into blocks and back. So it's tested, and not proved, that the lamp lights exactly
  the chosen number of slots, and that the whole trip returns every byte. The tests compare the fast
  code with plain versions at every setting, try the ranks that its rounding and its table of
  guesses are likeliest to get wrong, and send 5 MB through the built program. `report` also checks
  both rules on each run. slow/library.sh sends 200 MB, and compares the recordings with those of
  the program before it was tuned.
- That the bear refuses wrongly lit blocks, light that's fully on or fully off, and any frame that
  isn't exactly right. It's compared with a plain bear, on damaged light that's cut up in many ways.
- That a trip is judged to have arrived only if the bear heard the same bytes, and every block had
  the chosen number of lit slots.
- That the checksum catches a block that's been swapped for another just as bright. A CRC-64 catches
  any one such block, and misses wider random damage about once in 2^64 times. It's no defense
  against a forger.
- That a recording which is read twice is told only as far as it's unchanged, by the same checksum.
- Reading and writing recordings, the report's table, the drawings and the made-up stories.

Indexes and arithmetic that the compiler couldn't prove safe are checked at run time.
