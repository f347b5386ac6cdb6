#!/bin/sh
# Runs the built program, $PROGRAM, on grids near the default --max-memory. It takes about a minute
# and 3 GB, and writes into the current folder.
set -eu

# The two heads use one lane in opposite directions, and end with the moves given.
lane_job() {
  printf 'clearance 10\nstep 0.007\n'
  printf 'head a size 10 10 start 0 30\nmove y to 0\nmove x to 60\nmove %s\n' "$1"
  printf 'head b size 10 10 start 60 -30\nmove y to 0\nmove x to 0\nmove %s\n' "$2"
}

lane_job 'y to 30' 'y to -30' | "$PROGRAM" - --svg chart.svg > out
grep -qF 'Both heads finish in 28,574 ticks.' out

lane_job 'y to 30' 'y to -30' | "$PROGRAM" - --interlocks --svg chart.svg > out
grep -qxF 'Interlocks:' out

code=0
lane_job 'x to 50' 'x to 60' | "$PROGRAM" - --svg chart.svg > out || code=$?
[ "$code" = 1 ]
grep -qF 'The heads are too close where they finish.' out

# Both heads turn a corner at every step of one stroke.
awk 'BEGIN { print "clearance 10\nstep 1"; for (x = 0; x <= 100; x += 100) {
  printf "head at_%d size 10 10 start %d 0\n", x, x
  for (i = 1; i <= 9000; i++) {
    printf "move x to %d %s\nmove y to %d joined\n", x + i, i == 1 ? "continuous" : "joined", i
  }
} }' | "$PROGRAM" - --interlocks --svg chart.svg > out
grep -qF 'Both heads finish in 18,000 ticks.' out

# The longest and thinnest grid, in which one head takes 25 million steps.
printf 'clearance 1\nstep 0.004\nhead a size 1 1 start 0 0\nmove x to 100000\nhead b size 1 1 start 5 50\n' |
  "$PROGRAM" - --svg chart.svg > out
grep -qF 'Both heads finish in 25,000,000 ticks.' out
echo passed
