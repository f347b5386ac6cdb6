#!/bin/sh
# Runs the built program, $PROGRAM, on grids of nine million states. It runs in an empty folder.
set -eu
. "$(dirname "$0")/helpers.sh"

# Each head takes 3,000 steps, and uses the same lane in the opposite direction. One has to wait
# short of the lane until the other has passed.
cat > lane.job <<'END'
clearance 10
step 0.04
head a size 10 10 start 0 30
  move y to 0
  move x to 60
  move y to 30
head b size 10 10 start 60 -30
  move y to 0
  move x to 0
  move y to -30
END
"$PROGRAM" --svg lane.svg lane.job > out
expect_text out 'Both heads finish in 5,000 ticks.'
expect_text out 'b: 3,000 steps, 1 wait, done at tick 5,000'
expect_text lane.svg '</svg>'

# The heads meet head on, in 600 moves each.
{
  printf 'clearance 10\nstep 1\nhead a size 10 10 start 0 0\n'
  seq 5 5 3000 | sed 's/^/move x to /'
  printf 'head b size 10 10 start 3000 0\n'
  seq 2995 -5 0 | sed 's/^/move x to /'
} > head_on.job
code=0
"$PROGRAM" - < head_on.job > out || code=$?
[ "$code" = 1 ] || { echo "expected exit code 1, but got $code"; exit 1; }
expect_text out 'No schedule exists on this step grid.'
expect_text out 'a move 300 (line 303) against b move'
