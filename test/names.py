#!/usr/bin/env python3
"""Gives the built program rounds of pipes and files, each any number of times and by any name."""
import os
import random
import tempfile

from helpers import attempt, finish, run, start, write


def recording(story):
    return run("nightlight send", story)


def names_of(name):
    os.symlink(name, f"{name}.soft")
    os.link(name, f"{name}.hard")
    return [name, f"./{name}", f"{name}.soft", f"{name}.hard"]


def expect_round(rng):
    kinds = ["input", "descriptor", "file", "fifo", "other_fifo"]
    stories = {source: rng.randbytes(rng.choice([0, 4, 5, 100_000])) for source in kinds}
    for source, story in stories.items():
        write(f"{source}.story", story)
    write("file", stories["file"])
    os.mkfifo("fifo")
    os.mkfifo("other_fifo")
    names = {"input": ["/dev/stdin", "/dev/fd/0"], "descriptor": ["/dev/fd/3", "/dev/fd/4"]}
    names |= {source: names_of(source) for source in ["file", "fifo", "other_fifo"]}

    sources = rng.choices(kinds, k=rng.randint(2, 8))
    arguments = " ".join(rng.choice(names[source]) for source in sources)
    times = rng.randint(1, 2)
    writers = [f"timeout 20 cp {fifo}.story {fifo} &" for fifo in set(sources) if "fifo" in fifo]
    send = f"nightlight send {arguments} --times {times} 3< <(cat descriptor.story) 4<&3"
    code, light, message = attempt(" ".join(writers + [send]), stories["input"], seconds=20)
    expected = times * b"".join(recording(stories[source]) for source in sources)
    assert (code, light == expected) == (0, True), (arguments, message)


for seed in range(60):
    with tempfile.TemporaryDirectory(dir=".") as folder:
        os.chdir(folder)
        expect_round(random.Random(seed))
        os.chdir("..")

# A short file is one story too, though it's rewritten while the lamp waits for a pipe.
write("fox", b"Fox\n")
os.mkfifo("fifo")
process = start("nightlight send fox fifo fox")
with open("fifo", "wb") as fifo:
    write("fox", b"Cat!\n")
    fifo.write(b"Bear\n")
assert finish(process) == (0, b"".join(map(recording, [b"Fox\n", b"Bear\n", b"Fox\n"])), "")
