#!/bin/bash
# Times a report on 32 MB of stories, and sending and receiving 200 MB, for README.md's figures.
# Usage: bench/load.sh PROGRAM...
#
# The programs take turns, and each line has the best of $ROUNDS runs of each: the seconds, and the
# peak memory of the largest process. It needs GNU time, and 3 GB of room in $TMPDIR.
set -euo pipefail

programs=()
for program in "$@"; do programs+=("$(realpath "$program")"); done
folder=$(mktemp -d)
trap 'rm -r "$folder"' EXIT
cd "$folder"

# Times a shell command that writes to the file $2. The command calls the program $PROGRAM.
measure() {
  local name=$1 output=$2 command=$3 i
  rm -f times.*
  for _ in $(seq "${ROUNDS:-3}"); do
    for i in "${!programs[@]}"; do
      rm -f "$output"
      start=$(date +%s%N)
      PROGRAM=${programs[i]} /usr/bin/time -f %M -o memory sh -c "$command > $output"
      echo "$(($(date +%s%N) - start)) $(cat memory)" >> "times.$i"
      if [ "$output" = heard ]; then cmp heard library; fi
    done
  done

  printf '%-12s' "$name"
  for i in "${!programs[@]}"; do
    sort -n "times.$i" | awk 'NR == 1 { printf "  %6.3f s %5.0f MB", $1 / 1e9, $2 * 1024 / 1e6 }'
  done
  echo
}

"${programs[0]}" invent --bytes 32000000 > shelf
"${programs[0]}" invent --bytes 200000000 > library

measure report table '"$PROGRAM" report shelf'
for dimmer in ${DIMMERS-1 8 32 63}; do
  measure "send $dimmer" light "\"\$PROGRAM\" send library -d $dimmer"
  measure "receive $dimmer" heard '"$PROGRAM" receive light'
  rm light
  measure "pipe $dimmer" heard "\"\$PROGRAM\" send library -d $dimmer | \"\$PROGRAM\" receive"
done
