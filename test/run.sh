#!/bin/sh
# Tests the output and exit codes of the built program, $PROGRAM. It runs in an empty folder.
set -eu

# Runs a command, saves what it prints in the files out and err, and checks its exit code.
expect_exit() {
  expected_code=$1
  shift
  code=0
  "$@" > out 2> err || code=$?
  if [ "$code" != "$expected_code" ]; then
    echo "$*: expected exit code $expected_code, but got $code: $(cat err)"
    exit 1
  fi
}

expect_text() {
  grep -qF -- "$2" "$1" || { echo "expected '$2' in $1, but got: $(cat "$1")"; exit 1; }
}

printf 'Good night, moon.\n' > story

# The recording's first block holds the length, 18, so only slot 18 is lit.
expect_exit 0 "$PROGRAM" send story --dimmer 1
[ "$(head -c 8 out | od -An -tx1 | tr -d ' ')" = 0000040000000000 ]

# Every byte value makes the trip at every setting, through pipes that split blocks.
for byte in $(seq 0 255); do printf "\\$(printf %o "$byte")"; done > bytes
for dimmer in $(seq 1 63); do
  "$PROGRAM" send -d "$dimmer" < bytes | dd bs=13 2> /dev/null | "$PROGRAM" receive > heard
  cmp bytes heard
done

"$PROGRAM" send story > light
head -c 16 light > short
expect_exit 1 "$PROGRAM" receive short
expect_text err 'refused: the light stops before the story ends'
[ ! -s out ]

# An evening is its stories' recordings end to end, however a story reaches the lamp.
"$PROGRAM" invent --bytes 600000 > long
"$PROGRAM" send long > long_light
cat long_light light long_light light > evening
"$PROGRAM" send long story --times 2 | cmp - evening
mkfifo fifo
cat long > fifo &
"$PROGRAM" send fifo story --times 2 | cmp - evening
cat long_light long_light > twice
"$PROGRAM" send --times 2 < long | cmp - twice
cat long | "$PROGRAM" send --times 2 | cmp - twice

# A pipe that's given twice is told twice.
printf 'Fox\n' > fox
printf 'Bear 22\n' > bear
"$PROGRAM" send fox bear fox -d 2 > fox_bear_fox
cat fox | "$PROGRAM" send /dev/stdin bear /dev/stdin -d 2 | cmp - fox_bear_fox

# The bear hears it from a file or a pipe.
cat long story > both
expect_exit 0 "$PROGRAM" listen evening
cmp out both
[ ! -s err ]
tail -c +4 evening | dd bs=4099 2> /dev/null | expect_exit 0 "$PROGRAM" listen --story 2
cmp out long

# An evening may have more long stories than the lamp may have open files.
for seed in $(seq 1 100); do
  "$PROGRAM" invent --bytes 70000 --seed "$seed" > "tale$seed"
done
for tale in tale*; do "$PROGRAM" send "$tale"; done > round
(ulimit -n 64; "$PROGRAM" send tale* --times 2) > out
cat round round | cmp - out

# One long story may have as many turns.
(ulimit -n 64; "$PROGRAM" send $(yes long | head -n 100)) > out
[ "$(wc -c < out)" -eq $((100 * $(wc -c < long_light))) ]

# There's no light unless every story can be opened.
for unreadable in missing .; do
  expect_exit 2 "$PROGRAM" send long story "$unreadable"
  [ ! -s out ]
  expect_exit 2 "$PROGRAM" send long story "$unreadable" --timer 64
  [ ! -s out ]
done

if [ -w /dev/full ]; then
  for length in '--times 1' '--timer 99999999999999'; do
    expect_exit 3 sh -c '"$PROGRAM" send story $0 > /dev/full' "$length"
    expect_text err 'the output is incomplete'
  done
  for command in invent 'receive light' 'listen light' 'show light' 'report story'; do
    expect_exit 3 sh -c '"$PROGRAM" $0 > /dev/full' "$command"
    expect_text err 'the output is incomplete'
  done
fi

# With SIGPIPE ignored, the commands differ in what they make of a reader that goes away.
ignoring_sigpipe() { bash -o pipefail -c 'trap "" PIPE; "$PROGRAM" "$@" | true' bash "$@"; }
expect_exit 141 ignoring_sigpipe send story --timer 99999999999999
[ ! -s err ]
expect_exit 3 ignoring_sigpipe invent --bytes 99999999999999
expect_text err 'the output is incomplete'
