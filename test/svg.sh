#!/bin/sh
# Runs the built program, $PROGRAM, with --svg onto real files, links, streams and pipes. It runs in an
# empty folder.
set -eu

printf 'clearance 1\nhead a size 1 1 start 0 0\nhead b size 1 1 start 9 9\n' > a.job
"$PROGRAM" a.job --svg picture > report

# Takes the exit code, the rest of a command line, and the files that `out` has to hold afterward.
check() {
  code=0
  sh -c "\"\$PROGRAM\" a.job > printed 2> err --svg $2" || code=$?
  [ "$code" = "$1" ] || { echo "--svg $2: expected exit code $1, not $code"; exit 1; }
  cat $3 | cmp -s - out || { echo "--svg $2: expected $3, but got: $(head -3 out)"; exit 1; }
}

echo 'some notes' > notes
ln -s out link
ln -s /dev/stdout to_stdout

# A file is replaced only if it's empty or a picture, whether it's named or linked to.
for name in out link; do
  rm -f out; check 0 $name picture
  : > out; check 0 $name picture
  echo '<svg></svg>' > out; check 0 $name picture
  cp notes out; check 2 $name notes
  [ ! -s printed ] && grep -q -e --svg err || { echo "expected just a word about --svg"; exit 1; }
done

# The report goes to the same file, or a log does.
check 3 'out > out' report
cp picture out; check 3 'out >> out' 'picture report'
cp notes out; check 2 'out >> out' notes
cp picture out; check 0 'out 2>> out' picture

# A standard stream is added to, whatever its file holds.
for name in /dev/stdout /dev/fd/1 to_stdout link; do
  check 0 "$name > out" 'report picture'
  cp notes out; check 0 "$name >> out" 'notes report picture'
done
cp notes out; check 0 '/dev/stderr 2>> out' 'notes picture'
check 0 '/dev/fd/3 3> out' picture

# Pipes and devices aren't read.
check 0 '/dev/null > out' report
"$PROGRAM" a.job --svg /dev/stdout | cat > out
cat report picture | cmp - out
mkfifo pipe
timeout 30 cat pipe > out &
timeout 30 "$PROGRAM" a.job --svg pipe > printed
wait
cmp picture out
