# What the scripts in this folder share. It has no #! line, so it isn't run as one of them. Each
# script starts in an empty folder, and finds the built program in $PROGRAM.

# Runs a job and draws its picture, and leaves the report in `out`. Takes the exit code, a command
# that prints each head, and any options. The script sets the job's $step, and the $seconds allowed.
run_timed() {
  { printf 'clearance 10\nstep %s\n' "$step"; $2; $3; } > job
  code=0
  timeout "$seconds" "$PROGRAM" job ${4-} --svg chart.svg > out || code=$?
  [ "$code" = "$1" ] || { echo "$*: expected exit code $1 within $seconds s, not $code"; exit 1; }
}

# Takes a file, and some text that it has to hold.
expect_text() {
  grep -qF -- "$2" "$1" || { echo "expected '$2' in $1, but got: $(head -20 "$1")"; exit 1; }
}

# Takes a number, and a pattern that just so many lines of `out` have to match.
expect_count() {
  count=$(grep -c -- "$2" out || true)
  [ "$count" = "$1" ] || { echo "expected '$2' $1 times, not $count: $(head -20 out)"; exit 1; }
}
