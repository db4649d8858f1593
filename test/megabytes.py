#!/usr/bin/env python3
"""Sends megabytes of stories through the built program, and checks its light with a second bear."""
import math
import os

from helpers import attempt, run, write


def blocks_of(light):
    return (int.from_bytes(light[at : at + 8], "little") for at in range(0, len(light), 8))


def crc64(data):
    register = 2**64 - 1
    for byte in data:
        register ^= byte
        for _ in range(8):
            register = (register >> 1) ^ (0xC96C5795D7870F42 if register & 1 else 0)
    return register ^ (2**64 - 1)


def plain_receive(light, dimmer):
    """Follows README.md's account of the format."""
    width = math.comb(64, dimmer).bit_length() - 1
    number = 0
    for index, block in enumerate(blocks_of(light)):
        lit_slots = [slot for slot in range(64) if block >> slot & 1]
        assert len(lit_slots) == dimmer
        rank = sum(math.comb(slot, i + 1) for i, slot in enumerate(lit_slots))
        number |= rank << (index * width)
    frame = number.to_bytes(len(light) // 64 * width, "little")
    assert crc64(frame[:-8]) == int.from_bytes(frame[-8:], "little")
    return frame[8 : 8 + int.from_bytes(frame[:8], "little")]


story = run("nightlight invent")
for dimmer in range(1, 64):
    assert plain_receive(run(f"nightlight send -d {dimmer}", story), dimmer) == story

stories = run("nightlight invent --bytes 5000000")
assert len(stories) >= 5_000_000
assert run("nightlight report", stories).endswith(b"It arrived whole at 63 of 63 settings.\n")

for dimmer in [1, 26, 63]:
    light = run(f"nightlight send -d {dimmer}", stories)
    assert all(bin(block).count("1") == dimmer for block in set(blocks_of(light)))
    assert run("nightlight receive", light) == stories

# A story in a file is sent as it's read, and one from a pipe is held first. The sizes put the end
# of the story, and of its frame, at the edge of a piece.
for dimmer in [1, 8, 32, 63]:
    piece = 8192 * (math.comb(64, dimmer).bit_length() - 1)
    for size in [3 * piece - 17, 3 * piece - 16, 3 * piece - 8, 3 * piece - 7, 3 * piece]:
        write("story", stories[:size])
        light = run(f"nightlight send -d {dimmer} story")
        assert light == run(f"nightlight send -d {dimmer}", stories[:size])
        assert run("nightlight receive", light) == stories[:size]


def receive_every_way(light):
    """Returns the exit code, output and message, which a file, a pipe and a named pipe agree on."""
    write("light", light)
    ways = ["{} light", "{} < light", "cat light | {}", "cat light > fifo & {} fifo"]
    ways += ["STET_CORES=1 {} light", "STET_CORES=4 {} light", "cat light | STET_CORES=4 {}"]
    [outcome] = {attempt(way.format("nightlight receive")) for way in ways}
    return outcome


def expect_refusal(light, reason):
    assert receive_every_way(light) == (1, b"", f"nightlight: refused: {reason}\n")


def with_block(light, at, block):
    return light[: 8 * at] + block.to_bytes(8, "little") + light[8 * at + 8 :]


os.mkfifo("fifo")

# A file of up to 256 KB is read as a stream is, and a larger one by its size.
for groups in [4095, 4096, 4097]:
    story = stories[: groups * 60 - 16]
    assert receive_every_way(run("nightlight send", story)) == (0, story, "")

# Damage far into a recording is found by another core, and is still reported in order.
for dimmer, size in [(1, 600_000), (9, 4_000_000)]:
    light = run(f"nightlight send -d {dimmer}", stories[:size])
    assert receive_every_way(light) == (0, stories[:size], "")
    expect_refusal(light[:-3], "the light stops partway through a block")
    expect_refusal(light[: 2**22], "the light stops before the story ends")
    expect_refusal(light + light, "the light goes on after the story ends")
    expect_refusal(with_block(light, 0, 0), "block 0 is fully on or fully off")
    expect_refusal(with_block(light, 700_000, 2**dimmer - 1), "the checksum doesn't match")
    light = with_block(light, 300_000, (2**dimmer - 1) << (64 - dimmer))
    if dimmer > 1:
        expect_refusal(light, "block 300000 has a pattern that the lamp never uses")
    light = with_block(with_block(light, 600_000, 0b11), 790_000, 0b111)
    expect_refusal(light, f"block 600000 has 2 lit slots, but block 0 has {dimmer}")
