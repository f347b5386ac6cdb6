# Reviews

## 2027-01-09, at f42cef0: no bug found

### What was tried
- 24,000 random jobs, with and without `--interlocks`, against a separate model in exact arithmetic. They
  had strokes, moves of no steps, heads with no moves, many ties, and lengths from 0.001 mm to tens of
  meters. The exit code, the ticks, the choice among ties, both tables, and every mark of the chart
  agreed, as did the picture on a tenth of them. The blocking moves agreed too, apart from item 5 below.
- Odd numbers, labels, names, comments and line ends, the largest positions, a job given twice over, the
  report piped back in, and bad options. Each was read rightly or refused.
- `--svg` onto the job by a symbolic link and a hard link, onto a folder and onto standard output, and a
  closed standard output.
- Eleven large shapes, of up to 67 million states or a million moves. Each took under 5 s, and stayed
  within its memory estimate. slow/largest.sh passes. The picture was parsed, but not looked at.

### For the owner to decide
README.md or NOTES.md allows each of these, but each could hurt or mislead a user. Items 1 to 3 and 6
change this job, in which the gluer rightly waits one tick before its stroke.

    clearance 50
    step 100
    head gluer size 100 100 start 0 0
      move x to 400 continuous
      move y to 400 joined
    head router size 100 100 start 900 300
      move x to 100

1. **A `step` line just above the second head is ignored, with no warning.** Put `step 50` above
   `head router`. It counts as the gluer's, which has no moves left, so the router is scheduled at 100 mm
   a tick. If the router really runs at 50, the heads collide on that schedule. Above the first head, the
   same line does apply. Should a `step` that no move uses be refused?
2. **A continuous move of no steps puts the wait back on the corner.** Repeat `move x to 400 continuous`
   before the joined move. The gluer now waits at (400, 0), "before move 3 (line 6, joined)". The ticket
   says that a move that takes no steps doesn't break a stroke, but also that a stroke may begin with
   one. This is the open question in NOTES.md.
3. **A very short move all but stops a stroke.** Put `move y to 0.001 joined` before the joined move, as
   rounding in a drawing might. The report says "Neither head has to wait", but the gluer spends a whole
   tick going 0.001 mm at the corner, where it would leave the same blob. Should a stroke that slows so
   much get a warning?
4. **`--svg` can still replace a job, and exit with 0.** It spares only a file that holds exactly what was
   read. `sed 's/clearance 30/clearance 40/' a.job | gantries - --svg a.job` and
   `gantries --svg a.job b.job` both leave a picture in a.job. `gantries a.job --svg out > out` loses the
   report. Should it replace only a file that's already a picture?
5. **With `--interlocks`, the blocking moves may include a pair that isn't needed to rule interlocks out.**
   With clearance 10 and step 100, send two 50 by 50 heads to (0, 0), from (-300, 0) and (0, -300). The
   list has move 1 against move 1, and each move against the other head parked. The last two pairs already
   defeat any interlocks, since one head has to arrive first. 1,333 of the random jobs had such a spare
   pair. The heads do meet in it, and the list follows the ticket's rule for stepping together, but rule 5
   of NOTES.md reads as if there could be none.
6. **A file that's cut short can lose a `joined`.** Put the router first, and cut the last word off the
   file. The gluer now waits at (400, 100), in the middle of its bead, and the exit code is 0. The owner
   settled that a job needs no end line before there were joined moves.
7. **A long label can overrun `--max-memory`.** A blocked job of 60,000 moves, against one move with a
   label of 1,000 characters, took 179 MB under `--max-memory 117`. With 30 characters it took 64 MB.

## 2027-01-09, at 383d98e: one bug

### Bug: a blocked job of many laps takes three times its `--max-memory`
Two heads go round one square N times, and then the gluer parks in its middle, too close to the router.

    laps() { seq "$1" | sed 's/.*/move x to 100\nmove y to 100\nmove x to 0\nmove y to 0/'; }
    job() {
      printf 'clearance 10\nstep 100\n'
      printf 'head router size 50 50 start -100 0\nmove x to 0\n'; laps "$1"
      printf 'head gluer size 50 50 start 0 -100\nmove y to 0\n'; laps "$1"
      printf 'move x to 50\nmove y to 50\n'
    }
    job 500 | /usr/bin/time -f '%M KiB' tmp/main - --max-memory 51 | wc

**The right answer** is to stay within the limit, or to refuse the job with exit code 2. README.md says
that a job that may need more is refused, and that one which isn't refused stays within `--max-memory`.
NOTES.md excepts only a huge job file, or very long names and labels. This job is 4,000 short lines, with
no labels, so it isn't item 7 above.

**The program** accepts each of these, overruns the limit, and exits with 1.

| N | `--max-memory` | Peak memory | Blocking pairs | Report |
|-|-|-|-|-|
| 500 | 51 | 154 MB | 1,005,005 | 65 MB |
| 1,000 | 198 | 613 MB | 4,010,005 | 265 MB |
| 3,000 | 4,000, the default (its estimate is 1,745) | 5,626 MB | 36,030,005 | 2,450 MB |

It's the same with `--interlocks`. With `continuous "outline"` on every move, N = 500 takes 246 MB. Under
`ulimit -d 400000`, which is twice the limit, N = 1,000 with `--max-memory 200` stops with "The program
ran out of memory", and prints no report.

### What else was tried
- The ticket's rule 2, against a build from before strokes (2cf8dfc). On 5,000 random jobs with no joined
  move, with and without `--interlocks`, the reports and pictures were the same to the byte. Two grids of
  36 million states were as quick, and took as much memory.
- 5,000 random jobs with strokes and repeated laps, each also mirrored, turned and moved 90 m away, and
  with its heads swapped. The exit codes, ticks and numbers of waits agreed, and interlocks were never quicker.
- Ten more large shapes under their own memory estimates, in both orders and with both timings: thin grids,
  a close follower, and hundreds of thousands of empty, one-step or joined moves. All stayed within them.
- A job or a picture through a named pipe, `--svg` onto a dangling link, a looping link and a file that
  can't grow, eight runs saving one picture at once, and a picture, a folder or a closed input as the job.
  Each worked or was refused, and a failed save left the old file whole.
- The picture still hasn't been looked at, since there was nothing to draw it with.

### For the owner to decide
8. **The blocking moves can bury the one that's at fault.** `job 10` above has 84 moves, and lists 505
   pairs. Only the gluer's last two moves are wrong: with its last line changed to `move y to -100`, both
   heads finish. Yet 462 of the pairs don't name those moves, and the list begins with move 1 against
   move 1. The heads do meet in every pair, and none could be left out, so the rules allow it. But the list
   grows with the square of the laps, and points the operator at moves that need no change. Should a
   shorter set be preferred?
