#!/usr/bin/env python3
"""Times the built program's light through a pipe, for short stories and for a long one."""
import os
import subprocess
import time

PROGRAM = os.environ["PROGRAM"]
HOUR = 3_600_000_000


def write(name, data):
    with open(name, "wb") as file:
        file.write(data)


def seconds_for(arguments, slots):
    command = f'"$PROGRAM" send {arguments} --timer {slots} | cat > /dev/null'
    start = time.monotonic()
    subprocess.run(["bash", "-o", "pipefail", "-c", command], check=True)
    return time.monotonic() - start


def expect_quick(stories, dimmer, slots):
    """The two take turns, and may try again, since other work can hold up either."""
    tries = []
    for _ in range(5):
        long, short = (seconds_for(f"{names} -d {dimmer}", slots) for names in ["long", stories])
        if short <= 3 * long:
            return
        tries.append((short, long))
    raise AssertionError((stories, dimmer, tries))


write("long", subprocess.check_output([PROGRAM, "invent", "--bytes", "3000000"]))
write("story", subprocess.check_output([PROGRAM, "invent"]))
write("fox", b"Fox\n")
write("bear", b"Bear\n")

for stories in ["story", "fox bear"]:
    expect_quick(stories, 32, HOUR)
