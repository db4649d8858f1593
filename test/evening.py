#!/usr/bin/env python3
"""Has the built program listen to megabytes of light. The arguments are the settings to try."""
import random
import sys

from helpers import attempt, run

SIZE = 4_000_000


def send(story, dimmer):
    return run(f"nightlight send -d {dimmer}", story)


def listen(light, options=""):
    """A search that went through the light again for each likely start would take hours."""
    return attempt(f"nightlight listen {options}", light, seconds=120)


def delayed(light, slots):
    """Puts up to 7 dark slots in front, and the rest of a byte behind."""
    return (int.from_bytes(light, "little") << slots).to_bytes(len(light) + 1, "little")


def expect_nothing_in(light):
    lost = f"nightlight: {8 * len(light)} slots lost\n"
    assert listen(light) == (1, b"", lost + "nightlight: refused: the light has no whole telling\n")


made_up = run(f"nightlight invent --bytes {SIZE}")

# Each of these numbers looks like the length of a story.
rng = random.Random(1)
numbers = b"".join(rng.randrange(SIZE // 2).to_bytes(8, "little") for _ in range(SIZE // 8))

for dimmer in map(int, sys.argv[1:] or [4, 32]):
    for story in [made_up, bytes(SIZE), numbers]:
        # Every block is rightly lit, so only the checksum shows that this isn't whole.
        light = send(story, dimmer)
        expect_nothing_in(light[:-16] + light[:16])

    # The bear comes in during the first round, and leaves during the third.
    light = send(made_up, dimmer)
    late = delayed(light[-1001:] + light + light[:1000], 3)
    assert listen(late) == (0, made_up, "nightlight: 16016 slots lost\n")
    end = 8011 + 8 * len(light)
    assert listen(late, "--log")[1].decode().splitlines() == [
        "0-8010 lost",
        f"8011-{end - 1} story 1, {len(made_up)} bytes, dimmer {dimmer}",
        f"{end}-{end + 8004} lost",
        "1 story, 1 telling, 16016 slots lost",
    ]
