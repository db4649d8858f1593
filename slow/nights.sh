#!/bin/sh
# Runs test/nights.py for an hour of light, on the built program whose whole path is in $PROGRAM.
# Use what `stet build` makes. An unoptimized build's long story is so slow that it's easy to match.
set -eu

script=$(realpath "$(dirname "$0")/../test/nights.py")
folder=$(mktemp -d)
trap 'rm -r "$folder"' EXIT
cd "$folder"
python3 "$script" 60
