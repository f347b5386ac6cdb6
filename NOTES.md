# Notes

## Open questions about the spec
- **Are the gantries' beams obstacles too?** The spec speaks only of two rectangular heads, so only
  those are kept apart. If one beam can't pass the other, give the heads the depth of their beams.
- **How fast do the heads move?** The spec gives a step grid and no speeds. Both heads keep to one
  clock, and a step takes one tick, at a steady speed. Acceleration and timing error aren't modeled,
  so the clearance has to allow for them.
- **What does "neither head could finish" cover?** Taken literally, it leaves out the states in
  which one head can finish, and then stands in the other's way. Those are lost too, so the chart
  shows both kinds, with different marks. A head only counts as able to finish if the other can then
  be somewhere that it may stop, so a deadlock may have a head that has already finished. The legend
  still says "neither head can finish" there. The alternative is to mark those states `+`.
- **May a head pause between two continuous moves?** The spec forbids a pause only during one, so it
  may. To forbid that along one line, make them one move. A bead that turns a corner can't be written
  that way, and may be paused at the corner. The alternative is to treat such moves as one.
- **Should a job have to say where it ends?** It doesn't, so a file that's cut short among the second
  head's moves may be scheduled as a shorter job, with no warning. Requiring a last line such as `end`
  would catch that, and would refuse every job that's written today.

## Rules that must always hold
1. The heads never come closer than the clearance, at a stop or at any instant of a move.
2. Each head takes every step of the path that the job gives it, in order, and never goes back.
3. No head pauses partway through a move that's marked continuous.
4. No schedule on the step grid finishes sooner than the one I'm given.
5. I'm told that there's no schedule only if there is none, and then the blocking moves are named.
   They're enough to block the job, and none of them could be left out.
6. The chart marks a state as lost exactly when the heads can't both finish from it.
7. If the heads wait where and as long as the list says, they follow that schedule.

## Other rules that a user would notice
- "Quickest" means the tick at which the later head finishes. Ties go to the fewest waits, and then to
  moving both heads, then the first, then the second, at the earliest tick where they differ.
- Heads that are exactly the clearance apart are clear.
- Steps are equal to within 0.001 mm, since their ends are rounded toward the start of the move.
- A move to where the head already is takes no steps, and keeps its number. A head may have no moves.
- The blocking moves are one set that is enough to block the job, and there may be other such sets.
  It's one that the heads meet early, so mending it may uncover another blockage further on.
- In that list, a head that stands between two moves is named by the move that it's about to make.
- Where the terminal's chart is shrunk, a cell shows `.` only if all of its states are safe. The
  schedule is drawn over whatever else is in its cells.
- `--svg` replaces an existing file, unless that holds the very job that was read, whether by name or
  from standard input. The picture is saved even if there's no schedule.
- `--max-memory` goes by an estimate from the numbers of states, steps and moves. The job is read
  first, so a huge job file, or very long names and labels, can take more.
- The picture shows U+FFFE or U+FFFF in a head's name as U+FFFD, since XML forbids those two.
