#!/bin/sh
# Runs the built program, $PROGRAM, on strokes of very many moves. It runs in an empty folder.
# Each job takes a second or two, and would take minutes if its time went by the corners as well.
set -eu
. "$(dirname "$0")/helpers.sh"
step=1
seconds=30

# One stroke of $3 moves, which climbs a staircase from x = $2, a step at a time.
stairs() {
  echo "head $1 size 10 10 start $2 0"
  awk -v from="$2" -v moves="$3" 'BEGIN { for (i = 1; i <= moves / 2; i++) {
    printf "move x to %d %s\nmove y to %d joined\n", from + i, i == 1 ? "continuous" : "joined", i
  } }'
}

# One ordinary move along y = $1, from x = $2 to x = $3.
pass() {
  printf 'head b size 10 10 start %s %s\nmove x to %s\n' "$2" "$1" "$3"
}

# One stroke that has 100,000 moves of no steps in its middle.
idle() {
  printf 'head a size 10 10 start 0 0\nmove x to 1000 continuous\n'
  seq 100000 | sed 's/.*/move x to 1000 joined/'
  echo 'move y to 1000 joined'
}

# Takes the exit code, the two heads, and a line that's printed with interlocks.
check() {
  run_timed "$1" "$2" "$3"
  run_timed "$1" "$3" "$2" --interlocks
  run_timed "$1" "$2" "$3" --interlocks
  grep -q -- "$4" out || { echo "expected '$4', but got: $(head -20 out)"; exit 1; }
}

# Side by side, each inside the box around the other's stroke.
check 0 'stairs a 0 3000' 'stairs b 100 3000' '^No interlocks are needed.$'

# The paths cross near the stroke's end, so it can't begin until the other head is past.
check 0 'stairs a 0 3000' 'pass 1400 1300 3000' '^a  *0  *0  *0 .* before move 1 (line 4, continuous)$'
check 0 idle 'pass 900 900 3000' '^a  *0  *0  *0  *120 .* before move 1 (line 4, continuous)$'

# The other head parks where the stroke ends, and is first too close at the end of move 2966.
check 1 'stairs a 0 3000' 'pass 1500 4500 1500' '^  a move 2966 (line 2969, joined) against b parked '
