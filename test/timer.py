#!/usr/bin/env python3
"""Compares the built program's light under a timer with its light under none."""
import os
import random
import subprocess

PROGRAM = os.environ["PROGRAM"]
PIECE_SLOTS = 8192 * 512  # The lamp works out this much light at a time.


def write(name, data):
    with open(name, "wb") as file:
        file.write(data)


def run(command, cores=4):
    environment = {**os.environ, "STET_CORES": str(cores)}
    command = command.replace("send", 'timeout 120 "$PROGRAM" send')
    done = subprocess.run(command, shell=True, env=environment, capture_output=True)
    assert (done.returncode, done.stderr) == (0, b""), (command, done.returncode, done.stderr)
    return done.stdout


def expect_cut(command, evening, slots, cores=4):
    light = run(f"{command} --timer {slots}", cores)
    assert light == evening[: slots // 64 * 8], (command, slots, cores)


rng = random.Random(1)
long = rng.randbytes(1_000_000)
write("long", long)
write("fox", b"Fox\n")
write("empty", b"")

# The time runs out at or beside the end of a piece, of a telling or of a round, or anywhere.
for dimmer in [1, 12, 32]:
    command = f"send long empty fox -d {dimmer}"
    evening = run(f"{command} --times 2")
    ends = [PIECE_SLOTS, 8 * len(run(f"send long -d {dimmer}")), 8 * len(evening) // 2]
    timers = [end + step for end in ends for step in [-1, 0, 64]]
    for slots in timers + [rng.randrange(1, 8 * len(evening))]:
        for cores in [1, 4]:
            expect_cut(command, evening, slots, cores)

telling = run("send long")
for command in ["send < long", "cat long | send"]:
    expect_cut(command, 3 * telling, 20 * len(telling))

# The bear hears the tellings that ended in time, and no part of the one that didn't.
write("light", run(f"send fox long --timer {512 + 8 * len(telling) - 1}"))
heard = subprocess.run([PROGRAM, "listen", "light"], capture_output=True)
assert (heard.returncode, heard.stdout) == (0, b"Fox\n")

# The lamp doesn't read on once the time is up. This terabyte takes no room on the disk.
with open("endless", "wb") as file:
    file.truncate(10**12)
for cores in [1, 4]:
    assert len(run("send endless --timer 60000000", cores)) == 7_500_000
os.remove("endless")

# Nor does it open the next story again, which has gone by then.
write("next", long)
command = [PROGRAM, "send", "long", "next", "--timer", str(8 * len(telling) + 63)]
with subprocess.Popen(command, bufsize=0, stdout=subprocess.PIPE) as process:
    start = process.stdout.read(1)
    os.remove("next")
    assert start + process.communicate()[0] == telling and process.returncode == 0
