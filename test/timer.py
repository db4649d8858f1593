#!/usr/bin/env python3
"""Compares the built program's light under a timer with its light under none."""
import itertools
import os
import random

from helpers import attempt, interrupted, run, write

os.environ["STET_CORES"] = "4"  # This holds wherever a command isn't given its own cores.
PIECE_SLOTS = 8192 * 512  # The lamp works out this much light at a time.


def too_short(slots):
    return 2, b"", f"nightlight: --timer is too short: the first telling needs {slots} slots\n"


def expect_whole(command, tellings, slots, cores=4):
    """`tellings` are those of the evening with no timer, at least as far as `slots`."""
    ends = itertools.accumulate(8 * len(telling) for telling in tellings)
    light = b"".join(telling for telling, end in zip(tellings, ends) if end <= slots)
    expected = (0, light, "") if light else too_short(8 * len(tellings[0]))
    assert attempt(f"{command} --timer {slots}", cores=cores) == expected, (command, slots, cores)


rng = random.Random(1)
long = rng.randbytes(1_000_000)
write("long", long)
write("fox", b"Fox\n")
write("empty", b"")

# The time runs out at or beside the end of a piece, of a telling or of a round, or anywhere.
for dimmer in [1, 12, 32]:
    command = f"nightlight send long empty fox -d {dimmer}"
    tellings = 2 * [run(f"nightlight send {name} -d {dimmer}") for name in ["long", "empty", "fox"]]
    evening = run(f"{command} --times 2")
    assert evening == b"".join(tellings)
    ends = [PIECE_SLOTS, 8 * len(tellings[0]), 8 * len(evening) // 2]
    timers = [end + step for end in ends for step in [-1, 0, 64]]
    for slots in timers + [rng.randrange(1, 8 * len(evening))]:
        for cores in [1, 4]:
            expect_whole(command, tellings, slots, cores)

telling = run("nightlight send long")
for command in ["nightlight send < long", "cat long | nightlight send"]:
    expect_whole(command, 3 * [telling], 20 * len(telling))

assert run("nightlight send fox --timer 600 | nightlight receive") == b"Fox\n"

# Short tellings are gathered into batches, and keep their places among the long ones. At dimmer 1,
# there isn't room to keep the light of all 40 of the largest short stories.
sizes = [0, 4, 525, 20_000, 65_537] + 40 * [65_536]
for number, size in enumerate(sizes):
    write(f"s{number}", rng.randbytes(size))
for dimmer in [1, 32]:
    alone = [run(f"nightlight send s{number} -d {dimmer}") for number in range(len(sizes))]
    for numbers in [[0, 1, 2], rng.choices(range(5), k=9), rng.sample(range(45), k=45)]:
        command = f"nightlight send {' '.join(f's{number}' for number in numbers)} -d {dimmer}"
        tellings = [alone[number] for number in numbers]
        times = 2 + 1_000_000 // sum(map(len, tellings))
        evening = run(f"{command} --times {times}")
        assert evening == b"".join(times * tellings), command
        expect_whole(command, times * tellings, rng.randrange(4 * len(evening), 8 * len(evening)))

# The bear hears the tellings that ended in time, and loses no slots.
write("light", run(f"nightlight send fox long --timer {512 + 8 * len(telling) - 1}"))
assert run("nightlight listen light") == b"Fox\n"

# The lamp doesn't read a story that it has no time for. This terabyte takes no room on the disk.
with open("endless", "wb") as file:
    file.truncate(10**12)
for cores in [1, 4]:
    refused = attempt("nightlight send endless --timer 60000000", cores=cores)
    assert refused == too_short(8_533_333_333_504)
    light = run("nightlight send fox endless --timer 60000000", cores=cores)
    assert light == run("nightlight send fox")
os.remove("endless")

# Nor does it open the next story again, which has gone by then.
write("next", long)
command = f"nightlight send long next --timer {16 * len(telling) - 1}"
assert interrupted(command, lambda: os.remove("next")) == (0, telling, "")
