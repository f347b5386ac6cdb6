# Notes

## Open questions about the spec
- Should `--max-memory` count the program's own code and stack? They take under 1 MB, so a job can be over
  a limit of a few MB by that much. Counting them would refuse small jobs that fit today, so they're left out.
- Which should give way at the very edge of the limit: staying within it, or refusing no job that would
  fit? For now it's the second. Where a job's names and labels run to megabytes, it can be refused though it
  would have fit, by up to a tenth of the limit, or a quarter if it turns out to be blocked.

## Rules that must always hold
1. The heads never come closer than the clearance, at a stop or at any instant of a move.
2. Each head takes every step of the path that the job gives it, in order, and never goes back.
3. No head pauses between the first step of a stroke and its last. A stroke is a continuous move and
   the joined moves that follow it, if any.
4. No schedule on the step grid finishes sooner than the one I'm given.
5. I'm told that there's no schedule only if there is none, and then the blocking moves are named.
   They're enough to block the job, and none of them could be left out.
6. The chart marks a state as lost exactly when the heads can't both finish from it.
7. If the heads wait where and as long as the list says, they follow that schedule.
8. Heads that obey the interlocks never come closer than the clearance, and both finish, whatever
   their speeds.
9. No interlock holds a head partway through a stroke.
10. Heads that obey the interlocks and keep time follow the printed schedule, and no schedule that
    interlocks could make safe is quicker.
11. A job with no joined move gets the answer that it got before there were any, and as quickly.
12. `--svg` never destroys anything but an earlier picture.
13. A job that isn't refused stays within `--max-memory`, however long its report. Only reading a huge
    job file may take more.

With `--interlocks`, rules 4 to 6 count only the schedules that interlocks could make safe, with one
exception. No interlocks could get the heads past the blocking moves, but it may not take every pair to
rule that out. That none could be left out is so only under the rule for stepping together.

## Other rules that a user would notice
- Only the two heads are obstacles. If one beam can't pass the other, give the heads the depth of their
  beams.
- A move's word counts even if the move takes no steps. So such a move still begins a new stroke if it's
  marked continuous, and a joined move still can't follow it if it has neither word.
- A `step` that the first head doesn't use is refused when the second `head` line has been read, by the
  number of the last such line. A job with only one head is told that it needs two.
- "Quickest" means the tick at which the later head finishes. Ties go to the fewest waits, and then to
  moving both heads, then the first, then the second, at the earliest tick where they differ.
- With `--interlocks`, both heads step in one tick only if each one's whole step is clear of the other's
  whole step and, if the other is on a stroke, of the rest of that stroke. The chart's marks and the
  blocking moves go by that rule too.
- Where a stroke blocks a job, the list names the moves in which the heads come too close, and not the
  earlier ones that commit the head to them.
- The interlocks are the fewest that keep rules 8 to 10, so each wait is one. Among sets as small, each
  stands as late in its head's path as it can, and then waits for as few of the other's steps as it can.
- The first head's interlocks are listed first, and each head's go by step.
- If there's no schedule with interlocks, the report and the picture's title say so in those terms,
  since there may still be one without them.
- Heads that are exactly the clearance apart are clear.
- Steps are equal to within 0.001 mm, since their ends are rounded toward the start of the move.
- A move to where the head already is takes no steps, and keeps its number. A head may have no moves.
- The blocking moves are one set that is enough to block the job, and there may be other such sets.
  It's one that the heads meet early, so mending it may uncover another blockage further on.
- In that list, a head that stands between two moves is named by the move that it's about to make.
- Where the terminal's chart is shrunk, a cell shows `.` only if all of its states are safe. The
  schedule is drawn over whatever else is in its cells.
- `--svg` looks at its file once the job has been read, and again once the picture has been drawn. What
  another program writes while the picture is then synced and put in its place is lost.
- A file that the report has been added to is no longer just a picture, so `--svg old.svg >> old.svg`
  exits with 3. A link to a standard stream's file counts as that stream.
- `--svg` onto a folder isn't refused at the start: the report is printed, and the exit code is 3.
- The picture is saved even if there's no schedule.
- `--max-memory` goes by an estimate from the numbers of states, steps and moves, and the sizes of the
  names and labels. The job is read first, which takes three times its file's size, or more if its lines
  are short. With `--interlocks`, the estimate also allows for the longest table that the job could need,
  with its names and labels.
- The picture shows U+FFFE or U+FFFF in a head's name as U+FFFD, since XML forbids those two.
