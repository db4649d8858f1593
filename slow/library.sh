#!/bin/sh
# Puts a library of stories through the built program, whose whole path is in $PROGRAM. That takes
# seconds with what `stet build` makes, but minutes with the build that the gate's scripts get.
set -eu

folder=$(mktemp -d)
trap 'rm -r "$folder"' EXIT
cd "$folder"

"$PROGRAM" invent --bytes 200000000 > library

# These are the checksums and sizes of the recordings that the program made before it was tuned.
expect_recording() {
  found=$("$PROGRAM" send library -d "$1" | cksum)
  [ "$found" = "$2" ] || { echo "dimmer $1: expected $2, but got $found"; exit 1; }
  "$PROGRAM" send library -d "$1" | "$PROGRAM" receive | cmp - library
}

expect_recording 1 '3611887213 2133336000'
expect_recording 8 '1948248197 400000512'
expect_recording 32 '2619706575 213333632'
expect_recording 63 '1302961126 2133336000'

# With four cores the bear reads this file twice, and with fewer it holds the story.
for cores in 1 2 4; do
  STET_CORES=$cores "$PROGRAM" send library > light
  STET_CORES=$cores "$PROGRAM" receive light | cmp - library
done

head -c 32000000 library > shelf
"$PROGRAM" report shelf | grep -qF 'It arrived whole at 63 of 63 settings.'
