# Storytelling Nightlight

A simulated nightlight blinks bedtime stories to a teddy bear, and the child never sees its glow
change. Time is cut into blocks of 64 on-or-off slots, and the dimmer says how many of them are lit,
from 1 to 63. The story is carried by *which* slots are lit.

## Running it

    stet build -o tmp/nightlight && cd tmp

    ./nightlight invent > story                   # make up a story
    ./nightlight send story --dimmer 12 > light   # the lamp blinks it
    ./nightlight receive light                    # the bear tells it back
    head -c 80 light | ./nightlight receive       # a damaged story is refused

`show` draws the light, and `report` sends a story at all 63 settings:

    $ echo "Good night" | ./nightlight send -d 12 | ./nightlight show -n 3
    0  ●·●●●●●●●●●●●···················································  12 lit
    1  ·●········●●··········●··●········●●····●·········●···●●·····●··  12 lit
    2  ····●··········●··●··●·····●··········●●··●·······●●·······●·●··  12 lit
    The recording has 8 blocks.

    $ ./nightlight invent --bytes 4000000 | ./nightlight report
    A story of 4,000,331 bytes, in blocks of 64 slots, at 1,000,000 slots a second.

    dimmer   glow  bits/block     blocks  seconds  story
         1   1.6%           6  5,333,800  341.363  arrived  ███
         2   3.1%          10  3,200,280  204.818  arrived  █████
         …
        32  50.0%          60    533,384   34.137  arrived  ██████████████████████████████
         …
        63  98.4%           6  5,333,800  341.363  arrived  ███

    It arrived whole at 63 of 63 settings.

The seconds are the simulated lamp's. On four cores, that whole report takes about 0.6 s. A story
can be any bytes, and is held in memory with its light, which takes up to 14 times its size.

The exit code is 1 if a story is refused or doesn't arrive, 2 for a bad command line or input that
can't be read, and 3 if the output can't be written.

## The format

1. The story is framed: its length in 8 bytes, the story, zeros, and then the CRC-64/XZ of all that
   in 8 bytes. Numbers have their lowest byte first. There are just enough zeros to make the frame a
   multiple of w bytes, where w = floor(log2 C(64, dimmer)).
2. The frame is cut into numbers of w bits, lowest bit first.
3. Each number is the rank of a block. If its lit slots are s1 < s2 < …, counted from 0, the rank is
   C(s1, 1) + C(s2, 2) + ….
4. A recording has 8 bytes for each block, with slot 0 in the first byte's lowest bit.

The bear takes the dimmer's setting from the first block.

## What's proved

- The bear accepts a story only if all of its blocks have the same number of lit slots, and none is
  fully on or fully off.
- It accepts a story only if the bytes that it read from the blocks are exactly that story's frame,
  with the right length, padding and checksum.
- A story that's framed and then unframed comes back the same, at any length and any setting.
- `receive` prints nothing to standard output unless the bear has accepted the story.
- A trip is judged to have arrived only if the bear heard the same bytes, and every block had the
  chosen number of lit slots. Making the trips and printing their table are only tested.

## What's only tested

- Turning a frame into blocks and back. So it's tested, and not proved, that the lamp lights exactly
  the chosen number of slots, and that the whole trip returns every byte. The tests compare the fast
  code with plain versions at every setting, try both ends of every entry in its table of guesses,
  and send 5 MB through the built program. `report` also checks both rules on each run.
- That the checksum catches a block that's been swapped for another just as bright. A CRC-64 catches
  any one such block, and misses wider random damage about once in 2^64 times. It's no defense
  against a forger.
- Reading and writing recordings, the drawings and the made-up stories.

Indexes and arithmetic that the compiler couldn't prove safe are checked at run time.
