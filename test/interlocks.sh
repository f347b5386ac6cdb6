#!/bin/sh
# Runs the built program, $PROGRAM, with --interlocks on grids of 25 million states. It runs in an
# empty folder. Each job takes a second or two, and would take many minutes if its time went by the
# length of the continuous moves as well.
set -eu
. "$(dirname "$0")/helpers.sh"
step=1
seconds=60

# Takes a name, a start, and the words of the head's one move.
one_move() {
  printf 'head %s size 10 10 start %s %s\n' "$1" "$2" "$3"
  shift 3
  echo "move $*"
}

# Takes the exit code, and then each head's start and its one move.
check() { run_timed "$1" "one_move a $2 $3" "one_move b $4 $5" --interlocks; }

# Side by side, at exactly the clearance.
check 0 '0 0' 'x to 5000 continuous' '5000 20' 'x to 0 continuous'
expect_count 1 '^No interlocks are needed.$'

# The paths cross near their ends, so one head can't begin until the other is past.
check 0 '0 4900' 'x to 5000 continuous' '4900 0' 'y to 5000 continuous'
expect_count 1 '^b  *0  *4900  *0  *4920  *4920  *4900  before move 1 '

# One follows the other, and needs an interlock at every step, besides its one wait.
check 0 '20 0' 'x to 5020 continuous' '0 0' 'x to 5000'
expect_count 5001 '^b .* move 1 (line 6)$'

# Head on.
check 1 '0 0' 'x to 5000 continuous' '5000 0' 'x to 0 continuous'
expect_count 1 '^No schedule with interlocks exists on this step grid.$'
