# Notes

## Rules that must always hold
1. The heads never come closer than the clearance, at a stop or at any instant of a move. Heads that obey
   the interlocks keep it, and both finish, whatever their speeds.
2. Each head takes every step of the path that the job gives it, in order, and never goes back.
3. No wait and no interlock stops a head between the first step of a stroke and its last.
4. No schedule on the step grid finishes sooner than the one that's printed.
5. Heads that keep time follow that schedule, whether they go by its waiting points or by its interlocks.
6. The program says that there's no schedule only if there is none, and then it names the blocking moves.
   They're enough to block the job, and none of them could be left out.
7. The chart marks a state as lost exactly when the heads can't both finish from it.
8. `--svg` never destroys anything but an earlier picture.
9. A job that isn't refused stays within `--max-memory`, however long its report. That comes first, even
   if a job that would just have fit is refused. The program's own code and stack aren't counted, and
   only reading a huge job file may take more.

With `--interlocks`, rules 4, 6 and 7 count only the schedules that interlocks could make safe, with one
exception. No interlocks could get the heads past the blocking moves, but it may not take every pair to
rule that out. That none could be left out is so only under README.md's rule for stepping together.

## Other rules that a user would notice
The job:
- A head may have no moves. A move to where the head already is takes no steps, but keeps its number and
  its word, so a joined move can't follow it if it's neither continuous nor joined.
- The ends of a move's steps are rounded toward the start of the move.
- A `step` that the first head doesn't use is refused when the second `head` line has been read, by the
  number of the last such line. A job with only one head is told that it needs two.

The report:
- Among the quickest schedules with the fewest waits, a tie goes to moving both heads, then the first,
  then the second, at the earliest tick where they differ.
- The interlocks are the fewest that keep rules 1, 3 and 5, so each wait is one. Among sets as small, each
  stands as late in its head's path as it can, and then waits for as few of the other's steps as it can.
  The first head's are listed first, and each head's go by step.
- If there's no schedule with interlocks, the report and the picture's title say so in those terms,
  since there may still be one without them.
- Where several sets of moves would block the job, the one that's listed is one that the heads meet early.
  In that list, a head that stands between two moves is named by the move that it's about to make.
- Where the terminal's chart is shrunk, a cell shows `.` only if all of its states are safe. The
  schedule is drawn over whatever else is in its cells.

The picture:
- It's saved even if there's no schedule.
- `--svg` looks at its file once the job has been read, and again once the picture has been drawn. What
  another program writes while the picture is then synced and put in its place is lost.
- A file that the report has been added to is no longer just a picture, so `--svg old.svg >> old.svg`
  exits with 3. A link to a standard stream's file counts as that stream.
- `--svg` onto a folder isn't refused at the start: the report is printed, and the exit code is 3.
- U+FFFE or U+FFFF in a head's name is shown as U+FFFD, since XML forbids those two.

Memory:
- The job is read before its memory is estimated. Reading takes three times the file's size, or more if
  its lines are short.
- A job whose names and labels run to megabytes can be refused though it would have fit, by up to a tenth
  of the limit, or a quarter if it turns out to be blocked.
