#!/bin/sh
# Runs the built program, $PROGRAM, with --svg onto real files, links, streams and pipes. It runs in an
# empty folder.
set -eu

printf 'clearance 1\nhead a size 1 1 start 0 0\nhead b size 1 1 start 9 9\n' > a.job
"$PROGRAM" a.job --svg picture > report

# Takes the exit code, the rest of a command line, and the files that `out` has to hold afterward.
check() {
  code=0
  sh -c "\"\$PROGRAM\" a.job > printed 2> err --svg $2" || code=$?
  [ "$code" = "$1" ] || { echo "--svg $2: expected exit code $1, not $code"; exit 1; }
  cat $3 | cmp -s - out || { echo "--svg $2: expected $3, but got: $(head -3 out)"; exit 1; }
}

# The report goes to the same file.
check 3 'out > out' report
