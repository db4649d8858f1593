#!/usr/bin/env python3
"""Changes a file while the built program, which a slow reader holds up, is partway through it."""
import mmap
import os
import random
import subprocess
import time

SIZE = 12_000_000
old, new = (random.Random(seed).randbytes(SIZE + 1_000_000) for seed in [1, 2])
old = old[:SIZE]


def write(name, data, mode="wb"):
    with open(name, mode) as file:
        file.write(data)


def interrupted(arguments, cores, change):
    """Calls `change` once the first output has come. Returns the exit code, output and message."""
    time.sleep(0.02)  # The disk's clock moves on.
    command = f'STET_CORES={cores} "$PROGRAM" {arguments}'
    pipes = {"stdout": subprocess.PIPE, "stderr": subprocess.PIPE}
    with subprocess.Popen(command, shell=True, bufsize=0, **pipes) as process:
        start = process.stdout.read(1)
        change()
        rest, message = process.communicate()
    return process.returncode, start + rest, message.decode()


def receive(light):
    done = subprocess.run([os.environ["PROGRAM"], "receive"], input=light, capture_output=True)
    return done.returncode, done.stdout


def write_longer_story():
    write("story", new)


def write_in_place():
    write("story", new[:SIZE], "r+b")


def write_and_put_the_time_back():
    before = os.stat("story")
    write_in_place()
    os.utime("story", ns=(before.st_atime_ns, before.st_mtime_ns))


def write_and_put_the_time_back_and_remove():
    write_and_put_the_time_back()
    os.remove("story")


def give_the_name_to_another_file():
    write("other", new)
    os.rename("other", "story")


changes = [
    write_longer_story,
    write_in_place,
    write_and_put_the_time_back,
    write_and_put_the_time_back_and_remove,
]
ways = [("send story", 1), ("send story", 4), ("send < story", 4)]
ways += [("send story --times 2", 4), ("send --times 2 < story", 4)]
ways += [("send story --timer 150000000", 1), ("send story --timer 150000000", 4)]
for arguments, cores in ways:
    for change in changes:
        write("story", old)
        code, light, message = interrupted(arguments, cores, change)
        assert code == 2 and "changed" in message, (arguments, change, code, message)
        assert receive(light) == (1, b"")

# The lamp can't tell this from a write whose time was put back, and then a removal.
write("story", old)
code, light, message = interrupted("send story", 4, give_the_name_to_another_file)
assert code == 2 and '"story"' in message and receive(light) == (1, b""), (code, message)


def give_the_name_to_a_pipe():
    os.remove("story")
    os.mkfifo("story")


# A story that changes before its turn isn't sent.
write("first", old)
light = subprocess.check_output([os.environ["PROGRAM"], "send", "first"])
for change in changes + [give_the_name_to_another_file, give_the_name_to_a_pipe]:
    write("story", old)
    code, evening, message = interrupted("send first story", 4, change)
    assert (code, evening) == (2, light) and '"story"' in message, (change, code, message)
os.remove("story")

# The lamp comes back to a story just as `cp` has emptied it, or has written the start of another.
for size in [0, 4096]:
    write("story", old)
    code, evening, message = interrupted("send first story", 4, lambda: write("story", new[:size]))
    assert (code, evening) == (2, light) and '"story"' in message, (size, code, message)

# A second write to a mapped page moves none of the file's times. Still no two tellings differ.
for arguments in ["send story --times 2", "send --times 2 < story"]:
    write("story", old)
    with open("story", "r+b") as file, mmap.mmap(file.fileno(), 0) as mapping:
        mapping.write(old[:100])
        mapping.seek(0)
        code, evening, message = interrupted(arguments, 4, lambda: mapping.write(new[:100]))
    heard = subprocess.run([os.environ["PROGRAM"], "listen"], input=evening, capture_output=True)
    assert code == 2 and "changed" in message and heard.stdout in [old, b""], (code, message)

# With four cores, the bear reads this file twice. It tells only the story that it has accepted.
other_light = subprocess.check_output([os.environ["PROGRAM"], "send"], input=new[:SIZE])
write("light", light)
code, told, message = interrupted("receive light", 4, lambda: write("light", other_light, "r+b"))
assert code == 2 and "changed" in message, (code, message)
assert old.startswith(told) and 0 < len(told) < SIZE
