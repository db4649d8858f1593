# Storytelling Nightlight

A simulated nightlight blinks bedtime stories to a teddy bear, and the child never sees its glow
change. Time is cut into blocks of 64 on-or-off slots, and the dimmer says how many of them are lit,
from 1 to 63. The story is carried by *which* slots are lit.

## Running it

    stet build -o tmp/nightlight && cd tmp

    ./nightlight invent > story                   # make up a story
    ./nightlight send story --dimmer 12 > light   # the lamp blinks it
    ./nightlight receive light                    # the bear tells it back
    head -c 80 light | ./nightlight receive       # a damaged story is refused

`show` draws the light, and `report` sends a story at all 63 settings:

    $ echo "Good night" | ./nightlight send -d 12 | ./nightlight show -n 3
    0  ●·●●●●●●●●●●●···················································  12 lit
    1  ·●········●●··········●··●········●●····●·········●···●●·····●··  12 lit
    2  ····●··········●··●··●·····●··········●●··●·······●●·······●·●··  12 lit
    The recording has 8 blocks.

    $ ./nightlight invent --bytes 4000000 | ./nightlight report
    A story of 4,000,331 bytes, in blocks of 64 slots, at 1,000,000 slots a second.

    dimmer   glow  bits/block     blocks  seconds  story
         1   1.6%           6  5,333,800  341.363  arrived  ███
         2   3.1%          10  3,200,280  204.818  arrived  █████
         …
        32  50.0%          60    533,384   34.137  arrived  ██████████████████████████████
         …
        63  98.4%           6  5,333,800  341.363  arrived  ███

    It arrived whole at 63 of 63 settings.

The seconds are the simulated lamp's. On four cores, that whole report takes about 0.15 s. A story
can be any bytes.

`show` takes the blocks in groups of eight from block 0, whatever `--from` is. A count from 1 to 63
that five or more blocks of a group share is that group's setting. Any other group keeps the setting
before it, which at the start is block 0's count. A block is marked "wrongly lit" if it differs from
its group's setting, or is fully on or fully off.

The exit code is 1 if a story is refused or doesn't arrive, 2 for a bad command line or input that
can't be read, and 3 if the output can't be written.

## An evening of stories

`send` takes several stories, and blinks the whole round `--times` times. The bear can `listen` from
any moment. It prints each story once, if it saw a whole *telling* of it: a run of slots that's
exactly the story's recording, at any setting, starting at any slot. `--story N` prints only the Nth
story that it found, and `--log` shows what became of the slots, which are counted from 0:

    $ echo Fox > fox; echo Bear > bear
    $ ./nightlight send fox bear --times 2 | tail -c +11 | ./nightlight listen --log
    nightlight: 432 slots lost
    0-431 lost
    432-943 story 1, 5 bytes, dimmer 32
    944-1455 story 2, 4 bytes, dimmer 32
    1456-1967 story 1, 5 bytes, dimmer 32, again
    2 stories, 3 tellings, 432 slots lost

Every telling is of the story that `send` first opened. It holds a pipe's story, or a file of up to
64 KB. If a longer file is changed, replaced or even just touched, `send` exits with 2 and names it.
A pipe or a file that's given twice, under any name, is one story with two turns.

The bear takes the telling that starts earliest, and goes on from its end. Nothing is mended, so
damage loses each telling that it touches. `listen` exits with 1 if it finds no story, or no story
N. `receive` accepts exactly one telling, and nothing around it.

## The sleep timer

`send --timer N` stops the lamp within N slots. There are a million slots to the simulated second,
and `send` doesn't wait in real time:

    ./nightlight send fox bear --timer 60000000 > light             # round and round for a minute
    ./nightlight send fox bear --timer 60000000 --times 3 > light   # or three rounds, if shorter

N is any whole number from 1 up. The lamp starts no telling that can't end in time. The evening ends
there with exit code 0, even if a later story would fit. If the very first telling doesn't fit,
there's no light, and `send` exits with 2:

    $ ./nightlight send fox --timer 500 > light
    nightlight: --timer is too short: the first telling needs 512 slots

## Limits

- The bear takes each telling's setting from its first block, and the dial may not move within one.
- To `show`, five blocks of a group that are wrong alike look like a turn of the dial. It marks the
  group's good blocks, and not those.
- A story can be crafted so that its light contains another's telling. If the outer one isn't whole,
  the inner one counts, and `listen` tells a story that the lamp was never given.
- `send` doesn't read an untouched file ahead of its first telling, so until that ends, it knows of
  a write only by the file's size and times. A write that's already under way when `send` starts, as
  by `dd conv=notrunc`, can go unnoticed. So can one through a memory mapping, or within a tick of a
  coarse disk clock. The bear may then accept a half-written story, or a mixture of two. Later
  tellings are also compared with the first, by their CRC-64.
- The bear has no defense against a forger. Whoever can write to a recording can replace its story,
  even between `receive`'s two readings, by a change that keeps the CRC-64.

## Speed and memory

`bench/load.sh tmp/nightlight` measures these. They're from four cores with AVX-512, on a shared
machine whose times vary by about a third. A report on 32 MB takes 1.2 s and 7 MB. For 200 MB:

| Dimmer | `send` to a file | `receive` from a file | Both, through a pipe |
|-|-|-|-|
| 1 or 63 | 0.7 s, 9 MB | 0.27 s, 223 MB | 1.4 s, 221 MB |
| 8 | 0.15 s, 14 MB | 0.19 s, 14 MB | 0.39 s, 217 MB |
| 32 | 0.11 s, 12 MB | 0.16 s, 15 MB | 0.30 s, 225 MB |

At 1 and 63 the light comes to 2.1 GB, and most of the time is the system's, copying it. Without
AVX-512 the report takes five or six times as long.

An hour of light at 32 takes about 0.45 s through a pipe with a 3 MB story, and under 0.3 s with
short ones, in memory that doesn't grow with the timer. `send` works out the light of each story of
up to 64 KB once, and keeps it, until that has cost 16 MB more than the stories themselves. Any
further ones are worked out for each telling, which is slower.

`listen` uses one core, and waits for the light to end. It takes under 0.1 s for a whole telling of
4 MB. If no telling is whole, it has to try every slot. Then 4 MB of made-up stories take 0.1 s at
32, and under 2 s at 1 or 63. Zeros take up to about 3 s. The time grows in step with the light.

`show` and `listen` hold all of the light in memory, and `listen` also holds the stories, and what
it has decoded. For one story of 200 MB at 32, that comes to 610 MB. The others hold a story when
they have to:
- `send` and `report` hold one that comes through a pipe, since a frame begins with its length. So
  they do if standard input is a file that has been partly read. `send` holds all such stories, and
  those of up to 64 KB, for the whole evening.
- `receive` holds it until the bear has accepted it. But with four cores or more, and a dimmer from
  8 to 56, it reads a file twice instead, which is just as quick.

## The format

1. The story is framed: its length in 8 bytes, the story, zeros, and then the CRC-64/XZ of all that
   in 8 bytes. Numbers have their lowest byte first. There are just enough zeros to make the frame a
   multiple of w bytes, where w = floor(log2 C(64, dimmer)).
2. The frame is cut into numbers of w bits, lowest bit first.
3. Each number is the rank of a block. If its lit slots are s1 < s2 < …, counted from 0, the rank is
   C(s1, 1) + C(s2, 2) + ….
4. A recording has 8 bytes for each block, with slot 0 in the first byte's lowest bit.

The bear takes the dimmer's setting from the first block. An evening is recordings, end to end.

## What's proved

The proofs are about the code that the commands run, vector code included. They hold for any story,
at any setting, however the story and its light are cut into pieces. A story's *recording* is its
light in the format above. src/recording.stet defines that, from the definitions in src/frame.stet,
src/digits.stet and src/numbering.stet. The lemmas are in src/proofs/.

The lamp
- Every block that `send` prints has exactly the chosen number of lit slots, even if the run then
  fails. No block is fully on or fully off.
- When `send` succeeds, it has printed one or more whole recordings, and nothing else.
- The light never lasts longer than the timer. The timer is refused as too short only if the first
  telling doesn't fit, and then there's no light.
- The lamp doesn't stop early, unless the run fails. It sends as many tellings as there are stories
  times rounds, or else goes on until the next telling would end after the timer.
- So with a timer, every telling that would have ended in time is sent in its usual place, as long
  as the stories take their turns in the order given, with none skipped. That order is only tested,
  and so is that each recording is of the story whose turn it is.

The bear
- It accepts a story only if every block has the same number of lit slots. It never accepts an empty
  recording, or one with a block that's fully on or fully off.
- What it accepts is exactly the recording of the story that it returns, with that story's length,
  padding and checksum.
- A clean link gives every byte back: a bear that has the right setting accepts any story's
  recording, and returns that story. That `receive` gives it the right setting is only tested.

`receive`
- It prints nothing until the bear has accepted the story. If it has held the story, it then prints
  exactly the one that was accepted.
- If it reads the file a second time, each part that it prints has the size and the CRC-64 of the
  same part of the accepted story. If it succeeds, and the light was the same both times, it has
  printed exactly that story. The proof doesn't rule out a change that keeps a part's CRC.

`listen`
- Every story that it prints had a whole telling in the light. It prints each once, in the order of
  the first tellings that it took, or with `--story N` just the Nth.
- It misses no story that had a whole telling, from any slot and at any setting, unless that telling
  starts inside an earlier one that it took. The tellings that it takes don't overlap.
- It fails if it has found no story, or no story N, and a refusal prints no story. That it's refused
  for no other reason is proved just for its last step, which prints what it found.

`show`
- Its choice of marks spares every group of eight that's evenly lit at some setting, as all the
  groups of a recording are, and includes every block that's fully on or fully off. The rest of its
  rule, and drawing the marks, are only tested.

`report`
- A setting's line says "arrived" only if the bear accepted the same bytes, and every block had the
  chosen number of lit slots. That's so for any light that the trip might have carried.
- Its link is clean, so every story does arrive at all 63 settings.

Reading the input is only tested, and so is reading the options, such as the timer's number. The
proofs start from the bytes that the lamp or the bear is given. They don't show that those are the
whole of the file or pipe that you named, or that they're the same in each telling.

That a command succeeds on good input is only tested. The proofs would let it stop with an error or
a refusal, even after the bear has accepted a story. Turning bytes into blocks, and blocks into
bytes, is proved never to crash or hang, however damaged the light is. The code around that isn't.

The proofs trust Stet's standard library: for example, that its CRC-64 is right, and that work on
several cores gives the same result as on one. Where several cores print, each write is proved, and
the output is taken to be those writes, end to end.

## What's checked as it's built or run

- The build checks every entry that's used in the tables of binomials, patterns, guesses and
  layouts. The proofs start from those checks, and not from the code that fills the tables.
- Each run checks that stretches of light reach the bear in order, that a frame gets as many bytes
  as its length says, and that a second reading has as many parts as the first. `send` checks that a
  story keeps its size, that a kept recording has the evening's setting, and that several cores
  print no more of a telling than the timer allowed for. Each run also checks any index or sum that
  the compiler couldn't prove safe. A failure there is a panic.

## What's only tested

- That each command reads all of its input, from a file or a pipe, and succeeds if that's good.
- That `send` opens every story before any light, and tells them in the order given, each round.
- That a pipe or a file that's given twice is told twice. test/names.py draws such rounds.
- Reading the timer's number, and that `send` reads no story that it has no time for. test/timer.py
  also compares whole evenings with and without a timer.
- That every telling is of the story that `send` first opened, and that `send` and `report` stop if
  a long story's file changes. The tests draw changes to a simulated file, and test/changing.py
  changes real ones under the built program. "Limits" above says which changes are missed.
- That short stories are quick to send. test/nights.py times them against a long one, and
  slow/nights.sh does so for a whole hour of light. Their memory was only measured by hand.
- `listen`'s log, and its count of lost slots. The count, and the tellings that the log is written
  from, are also compared with a plain bear's, on evenings with damage, noise and turns of the dial.
- How long `listen` takes. test/evening.py gives it 4 MB with no whole telling, and slow/evenings.sh
  does so at every setting.
- That `receive` gives the bear the first block's setting. A wrong one could only have a story
  refused.
- That a second reading of an unchanged file succeeds.
- That the checksum catches a block that's been swapped for another just as bright. A CRC-64 catches
  any one such block, and misses wider random damage about once in 2^64 times. It's no defense
  against a forger.
- Which reason the bear gives for a refusal. It's compared with a plain bear, on damaged light.
- That the definitions match the format above. The tests compare the program with plain versions and
  with a bear in Python. slow/library.sh sends 200 MB, and compares the recordings with those of the
  program before it was tuned.
- The command line, the exit codes, the rest of the report's table, the drawings and the made-up
  stories.
