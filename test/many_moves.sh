#!/bin/sh
# Runs the built program, $PROGRAM, on paths of very many moves. It runs in an empty folder.
set -eu

# A router clears a pocket in 60,000 moves, and then parks in it, where the gluer has to cross.
awk 'BEGIN {
  print "clearance 10\nstep 10\nhead router size 100 100 start 400 400"
  for (i = 1; i <= 30000; i++) {
    printf "move x to %d continuous\nmove y to %.3f\n", 400 + 100 * (i % 2), 400 + i / 300
  }
  print "head gluer size 100 100 start 0 450\nmove x to 1000"
}' > pocket.job

# This takes a second or two.
code=0
timeout 30 "$PROGRAM" pocket.job > out || code=$?
[ "$code" = 1 ] || { echo "expected exit code 1 within 30 s, but got $code"; exit 1; }
[ "$(grep -c ' against gluer move 1 ' out)" = 60001 ]
