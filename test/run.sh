#!/bin/sh
# Runs the built program, $PROGRAM, on grids of nine million states. It runs in an empty folder.
set -eu

expect_text() {
  grep -qF -- "$2" "$1" || { echo "expected '$2' in $1, but got: $(head -20 "$1")"; exit 1; }
}

# Each head takes 3,000 steps, and uses the same lane in the opposite direction. One has to wait
# short of the lane until the other has passed.
cat > lane.job <<'END'
clearance 10
step 0.04
head a size 10 10 start 0 30
  move y to 0
  move x to 60
  move y to 30
head b size 10 10 start 60 -30
  move y to 0
  move x to 0
  move y to -30
END
"$PROGRAM" --svg lane.svg lane.job > out
expect_text out 'Both heads finish in 5,000 ticks.'
expect_text out 'b: 3,000 steps, 1 wait, done at tick 5,000'
expect_text lane.svg '</svg>'

# A schedule that couldn't be printed mustn't look like a success.
printf 'clearance 1\nhead a size 1 1 start 0 0\nhead b size 1 1 start 9 9\n' > parked.job
code=0
"$PROGRAM" parked.job > /dev/full 2> err || code=$?
[ "$code" = 3 ] || { echo "expected exit code 3, but got $code"; exit 1; }
expect_text err 'the output is incomplete'

# Nor may one whose reader goes away partway.
{
  printf 'clearance 10\nstep 1000\nhead a size 50 50 start 0 0\nmove x to 1000\n'
  echo 'head b size 50 50 start 500 0'
  seq 10000 | sed 's/.*/move x to 600\nmove x to 500/'
} > long_list.job
{ code=0; "$PROGRAM" long_list.job 2> err || code=$?; echo "exit code $code" > code; } | head -1 > out
expect_text code 'exit code 3'

# The heads meet head on, in 600 moves each.
{
  printf 'clearance 10\nstep 1\nhead a size 10 10 start 0 0\n'
  seq 5 5 3000 | sed 's/^/move x to /'
  printf 'head b size 10 10 start 3000 0\n'
  seq 2995 -5 0 | sed 's/^/move x to /'
} > head_on.job
code=0
"$PROGRAM" - < head_on.job > out || code=$?
[ "$code" = 1 ] || { echo "expected exit code 1, but got $code"; exit 1; }
expect_text out 'No schedule exists on this step grid.'
expect_text out 'a move 300 (line 303) against b move'
