#!/bin/sh
# Runs the built program, $PROGRAM, on paths of very many moves. It runs in an empty folder.
# A job's time has to go by the size of its grid, whatever the heads do, and whichever is first.
# Each of these takes a second or two, and would take minutes if it went by the moves as well.
set -eu
. "$(dirname "$0")/helpers.sh"
step=10
seconds=30

# Clears a pocket in 60,000 moves, and parks in it.
pocket() {
  echo 'head router size 100 100 start 400 400'
  awk 'BEGIN { for (i = 1; i <= 30000; i++) {
    printf "move x to %d continuous\nmove y to %.3f\n", 400 + 100 * (i % 2), 400 + i / 300
  } }'
}

# Goes along the line y = $1, in moves of $2 mm.
pass() {
  echo "head gluer size 100 100 start 0 $1"
  seq "$2" "$2" 1000 | sed 's/^/move x to /'
}

# Goes from x = $1 to x = $2 and back, $3 times.
shuttle() {
  echo "head from_$1 size 100 100 start $1 450"
  seq "$3" | sed "s/.*/move x to $2\nmove x to $1/"
}

# Has 100,000 moves that take no steps.
idle() {
  echo "head idle_$1 size 100 100 start $1 450"
  seq 100000 | sed "s/.*/move x to $1/"
  echo "move x to $2"
}

# Takes the exit code, and the two heads.
check() {
  for option in --interlocks ''; do
    run_timed "$1" "$3" "$2" $option
    run_timed "$1" "$2" "$3" $option
  done
}

check 1 pocket 'pass 450 1000'
expect_count 60001 ' against gluer move 1 '
check 1 pocket 'pass 450 10'
check 0 pocket 'pass 950 1000'
check 1 'shuttle 400 410 100000' 'pass 450 1000'
check 0 'shuttle 0 10 2000' 'shuttle 125 115 2000'
check 1 'idle 0 500' 'idle 500 0'
