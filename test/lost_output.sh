#!/bin/sh
# Runs the built program, $PROGRAM, with nowhere for its report to go. It runs in an empty folder.
set -eu
. "$(dirname "$0")/helpers.sh"

# A schedule that couldn't be printed mustn't look like a success.
printf 'clearance 1\nhead a size 1 1 start 0 0\nhead b size 1 1 start 9 9\n' > parked.job
code=0
"$PROGRAM" parked.job > /dev/full 2> err || code=$?
[ "$code" = 3 ] || { echo "expected exit code 3, but got $code"; exit 1; }
expect_text err 'the output is incomplete'

# Nor may one whose reader goes away partway.
{
  printf 'clearance 10\nstep 1000\nhead a size 50 50 start 0 0\nmove x to 1000\n'
  echo 'head b size 50 50 start 500 0'
  seq 10000 | sed 's/.*/move x to 600\nmove x to 500/'
} > long_list.job
{ code=0; "$PROGRAM" long_list.job 2> err || code=$?; echo "exit code $code" > code; } | head -1 > out
expect_text code 'exit code 3'
