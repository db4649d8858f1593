#!/usr/bin/env python3
"""Times the built program's light through a pipe, for short stories and for a long one.
The argument is how many minutes of light to send each time."""
import random
import sys
import time

from helpers import run, write

SLOTS = 60_000_000 * int(sys.argv[1] if sys.argv[1:] else 10)


def seconds_for(arguments):
    start = time.monotonic()
    run(f"nightlight send {arguments} --timer {SLOTS} | cat > /dev/null")
    return time.monotonic() - start


def expect_quick(stories, dimmer):
    """The two take turns, and may try again, since other work can hold up either."""
    tries = []
    for _ in range(5):
        long, short = (seconds_for(f"{names} -d {dimmer}") for names in ["long", stories])
        if short <= 3 * long:
            return
        tries.append((short, long))
    raise AssertionError((stories, dimmer, tries))


write("long", run("nightlight invent --bytes 3000000"))
write("story", run("nightlight invent"))
write("fox", b"Fox\n")
write("bear", b"Bear\n")

for stories in ["story", "fox bear"]:
    expect_quick(stories, 32)

# That's so for any round of short stories, from the empty one up to 64 KB, at any setting.
rng = random.Random(1)
for bits in range(0, 17, 2):
    names = [f"short{i}" for i in range(rng.choice([1, 3, 300]))]
    for name in names:
        write(name, rng.randbytes(rng.randint(0, 2**bits)))
    expect_quick(" ".join(names), rng.choice([1, 63, rng.randint(2, 62)]))
