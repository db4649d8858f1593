#!/usr/bin/env python3
"""Changes a file while the built program, which a slow reader holds up, is partway through it."""
import mmap
import os
import random
import time

from helpers import attempt, interrupted, run, write

SIZE = 12_000_000
old, new = (random.Random(seed).randbytes(SIZE + 1_000_000) for seed in [1, 2])
old = old[:SIZE]


def changed_under(arguments, cores, change):
    time.sleep(0.02)  # The disk's clock moves on.
    return interrupted(f"nightlight {arguments}", change, cores=cores)


def is_refused(light):
    return attempt("nightlight receive", light)[:2] == (1, b"")


def write_longer_story():
    write("story", new)


def write_in_place():
    write("story", new[:SIZE], "r+b")


def write_and_put_the_time_back():
    before = os.stat("story")
    write_in_place()
    os.utime("story", ns=(before.st_atime_ns, before.st_mtime_ns))


def write_and_put_the_time_back_and_remove():
    write_and_put_the_time_back()
    os.remove("story")


def give_the_name_to_another_file():
    write("other", new)
    os.rename("other", "story")


changes = [
    write_longer_story,
    write_in_place,
    write_and_put_the_time_back,
    write_and_put_the_time_back_and_remove,
]
ways = [("send story", 1), ("send story", 4), ("send < story", 4)]
ways += [("send story --times 2", 4), ("send --times 2 < story", 4)]
ways += [("send story --timer 150000000", 1), ("send story --timer 150000000", 4)]
for arguments, cores in ways:
    for change in changes:
        write("story", old)
        code, light, message = changed_under(arguments, cores, change)
        assert code == 2 and "changed" in message, (arguments, change, code, message)
        assert is_refused(light)

# The lamp can't tell this from a write whose time was put back, and then a removal.
write("story", old)
code, light, message = changed_under("send story", 4, give_the_name_to_another_file)
assert code == 2 and '"story"' in message and is_refused(light), (code, message)


def give_the_name_to_a_pipe():
    os.remove("story")
    os.mkfifo("story")


# A story that changes before its turn isn't sent.
write("first", old)
light = run("nightlight send first")
for change in changes + [give_the_name_to_another_file, give_the_name_to_a_pipe]:
    write("story", old)
    code, evening, message = changed_under("send first story", 4, change)
    assert (code, evening) == (2, light) and '"story"' in message, (change, code, message)
os.remove("story")

# The lamp comes back to a story just as `cp` has emptied it, or has written the start of another.
for size in [0, 4096]:
    write("story", old)
    start_to_copy = lambda: write("story", new[:size])
    code, evening, message = changed_under("send first story", 4, start_to_copy)
    assert (code, evening) == (2, light) and '"story"' in message, (size, code, message)

# A second write to a mapped page moves none of the file's times. Still no two tellings differ.
for arguments in ["send story --times 2", "send --times 2 < story"]:
    write("story", old)
    with open("story", "r+b") as file, mmap.mmap(file.fileno(), 0) as mapping:
        mapping.write(old[:100])
        mapping.seek(0)
        code, evening, message = changed_under(arguments, 4, lambda: mapping.write(new[:100]))
    _, heard, _ = attempt("nightlight listen", evening)
    assert code == 2 and "changed" in message and heard in [old, b""], (code, message)

# With four cores, the bear reads this file twice. It tells only the story that it has accepted.
other_light = run("nightlight send", new[:SIZE])
write("light", light)
code, told, message = changed_under("receive light", 4, lambda: write("light", other_light, "r+b"))
assert code == 2 and "changed" in message, (code, message)
assert old.startswith(told) and 0 < len(told) < SIZE
