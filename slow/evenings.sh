#!/bin/sh
# Runs test/evening.py at every setting, on the built program whose whole path is in $PROGRAM.
set -eu

python3 "$(dirname "$0")/../test/evening.py" $(seq 1 63)
