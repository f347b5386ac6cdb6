#!/bin/sh
# Measures the built program, $PROGRAM, with GNU time, under the least --max-memory that each job is
# allowed. It takes about half a minute, and writes into the current folder.
set -eu

# Takes the exit code, and the two heads.
check() {
  { printf 'clearance 10\nstep 100\n'; $2; $3; } > job
  for option in '' --interlocks; do
    limit=$("$PROGRAM" job $option --max-memory 1 2>&1 | sed 's/.* about \([0-9]*\) MB.*/\1/')
    code=0
    env time -f %M -o peak "$PROGRAM" job $option --max-memory "$limit" --svg /dev/null > /dev/null || code=$?
    [ "$code" = "$1" ] || { echo "$* $option: expected exit code $1, not $code"; exit 1; }
    kib=$(tail -1 peak)
    [ $((kib * 1024)) -le $((limit * 1000000)) ] || { echo "$* $option: $kib KiB is over $limit MB"; exit 1; }
  done
}

letters() { head -c "$1" /dev/zero | tr '\0' m; }

# Takes a name and a start.
head_line() { echo "head $1 size 50 50 start $2 $3"; }

# Takes how often to go to each of the places that follow, such as x=100.
laps() {
  times=$1
  shift
  seq "$times" | sed "s/.*/$(printf 'move %s\\n' "$@" | sed 's/=/ to /g')/"
}

# Takes a name and a start, and then its laps.
cycle() {
  head_line "$1" "$2" "$3"
  shift 3
  laps "$@"
}

# Takes a name, a line along x, a number of steps, and a number of labels and their length.
labeled() {
  printf 'head %s size 50 50 start 0 %s\nstep 1\nmove x to %s\n' "$1" "$2" "$3"
  seq "$4" | sed "s/.*/move y to $2 \"$(letters "$5")\"/"
}

square_laps() { laps 500 x=100 y=100 x=0 y=0; }
lapping_router() { head_line router -100 0; laps 1 x=0; square_laps; }
lapping_gluer() { head_line gluer 0 -100; laps 1 y=0; square_laps; laps 1 x=50 y=50; }
check 1 lapping_router lapping_gluer

# Half of all the pairs of moves block.
jostling() { cycle b 0 100 1000 x=100 x=50; echo 'move y to 50'; }
check 1 'cycle a 100 0 1000 y=50 y=0' jostling

one_label() { printf 'head a size 50 50 start 0 0\nstep 1000\nmove x to 1000 "%s"\n' "$(letters 1000)"; }
check 1 one_label 'cycle b 500 0 30000 x=600 x=500'

# The labels take more than the grid leaves, whatever the height of its columns.
for up in 204 273 341 455 1000 2000; do
  for length in 513 1000 1370 2049 10000; do
    check 0 "labeled a 0 $((4000000 / up)) $((10000000 / length)) $length" "labeled b 500 $up 0 0"
  done
done
echo passed
