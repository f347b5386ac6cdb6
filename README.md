# Two Gantries, One Table

Two tool heads, such as a router and a glue gun, work on one table, and each follows its own fixed path.
`gantries` is a command that works out where each head has to pause so that they never come too close, and
the later one finishes as soon as it can. If no pauses would keep them apart, it names the moves that block
each other.

It cuts each path into short *steps*, and counts time in *ticks*. In each tick, a head either takes its next
step or waits. A *schedule* says where each head waits, and for how long. A *state* is a pair of counts,
one for the steps that each head has taken, and the *grid* is all of the states.

## Running it
Build the program, and give it a job file. These commands run from the top of this project.

    stet build -o tmp/gantries
    tmp/gantries examples/panel.job

That prints the following, and then a [chart](#the-chart) of the grid.

    Both heads finish in 52 ticks.
      router: 40 steps, 1 wait, done at tick 52
      gluer: 32 steps, 0 waits, done at tick 32

    Waiting points:
    Head    Step    X    Y  Stop at tick  Go at tick  Where
    router     8  300  400             8          20  during move 2 (line 7)

So the router stops after its eighth step, at (300, 400), and waits there from tick 8 until tick 20.

| Argument | What it does |
|-|-|
| `JOB` | It names the job file. Pass `-` to read the job from standard input. |
| `--interlocks` | It schedules for heads that may run late, as described under [Interlocks](#interlocks). |
| `--svg FILE` | It also [saves the chart as a picture](#saving-a-picture). |
| `--max-memory MB` | It sets the [memory limit](#the-memory-limit), which is otherwise 4,000 MB. |

The exit code is 0 for a schedule, 1 if there's none, 2 for a bad job or option, and 3 if output was lost.

## The job file
A job gives the clearance between the heads, and each head's size and moves. This is examples/panel.job.

    # A router and a glue gun work on the same panel. Lengths are in millimeters.
    clearance 30
    step 50

    head router size 160 120 start 0 500
      move x to 300
      move y to 300
      step 25
      move x to 800 continuous "groove"
      step 50
      move y to 600
      move x to 1000

    head gluer size 100 100 start 1000 0
      move x to 750
      move y to 250
      step 40
      move x to 350 continuous "bead"
      step 50
      move y to 0
      move x to 0

| Line | Meaning |
|-|-|
| `clearance LENGTH` | It sets the least distance between the heads, in a straight line from edge to edge. |
| `head NAME size WIDTH DEPTH start X Y` | It begins one of the two heads. Positions are of its center. |
| `move x\|y to POSITION [continuous\|joined] ["LABEL"]` | It moves the head along one axis. A head may wait before or after a continuous move, but not during it. A joined move carries on from the one before, with no pause. |
| `step LENGTH` | It sets the farthest that a head goes in one tick. Above the heads it sets this for both. Under a head, it sets it for that head's later moves. |

Numbers are millimeters, with up to three decimal places, and at most 100 m. Sizes, steps and the
clearance have to be above zero. A `#` starts a comment. Lines end with LF or CR LF, and any other kind
of line break is refused, even in a comment.

A head's own `step` goes below its `head` line. One that's under the first head, with no move of that head
after it, is refused, since it looks as if it were the second's. Any other unused `step` is allowed.

A job has no end line, so a file that's cut short may be read as a shorter job, with no warning. Check
that the whole file has arrived before you trust its schedule.

## Strokes
A head may wait between two continuous moves. To take a cut or a bead round a corner without a pause,
mark the later moves `joined`.

    move x to 400 continuous "outline"
    move y to 400 joined "outline"
    move x to 0 joined "outline"
    move y to 0 joined "outline"

A continuous move and the joined moves that follow it, if any, make one *stroke*. The head may wait before
the stroke's first step and after its last, and nowhere in between. Each move keeps its own number, label
and step, and the report names a joined one as in `move 2 "outline" (line 5, joined)`.

A joined move has to follow a continuous or joined move of the same head, and no move may have both words.
A joined move that takes no steps doesn't break a stroke. The next continuous move begins a new one, and
the head may wait before that.

## Following a schedule
Both heads start at tick 0, and keep to one clock. Each move is cut into the fewest equal steps that
`step` allows, and a step takes one tick, at a steady speed. A head takes a step in every tick, unless
the list has it waiting. A head that has finished stays where it is, and is still an obstacle.

The schedule may pass at exactly the clearance, so a head has to be neither early nor late. Add the
machine's timing and position error to the clearance, or use interlocks.

Only the two heads are obstacles. If the beam that carries one can't pass the other's, give the heads the
depth of their beams.

## When there's no schedule
The report then lists the *blocking moves*. These are pairs of moves, one of each head, in which the heads
would come too close, and which together leave no way through. A pair may also name a head that's parked.

Paths that cross many times can give a very long list. It can grow with the square of the laps, and name
moves that need no change.

## Interlocks
Real heads run late. An *interlock* holds one head at a place until the other has got far enough.
`--interlocks` lists the ones that keep the heads apart whatever their speeds, even if one stalls within a
step or a stroke. For examples/panel.job, it adds this after the waiting points.

    Interlocks:
    Head    Step    X    Y  Until step  Its X  Its Y  Where
    router     8  300  400          21    350    200  during move 2 (line 7)
    router     9  300  350          22    350    150  during move 2 (line 7)

To run a machine from that table:
1. Set every row in the controller. Once that head has taken `Step` steps, and is at `X` and `Y`, hold it
   until the other head has finished `Until step` steps, and so has reached `Its X` and `Its Y`. If the
   other has already got that far, there's no need to stop.
2. Go by the count of steps, since a path may pass the same place twice. A step that has only begun
   doesn't count, and a head has to be able to stop at its row's place without overshooting.
3. Start both heads, and otherwise let them run. Don't set the waiting points, since each is an interlock
   too. Heads that keep time then follow the printed schedule, and late ones finish later.

Keep the rows at which no head would wait, since they're for when one is late. Both heads may have rows,
even when neither has to wait. A head that follows closely behind the other may need an interlock at every
step. Position error still has to be added to the clearance.

With interlocks, both heads step in one tick only if each one's whole step is clear of the other's whole
step and, if the other is on a stroke, of the rest of that stroke. The chart and the blocking moves go
by that rule too. So the schedule may be slower, as this one is by a tick, and a job that the clock allows
may have none.

## The chart
The chart has a mark for each state. The first head's steps go across, and the second's go up.

| Mark | The state |
|-|-|
| `.` | Both heads can still finish. |
| `#` | The heads are too close. |
| `X` | They're clear, but deadlocked: neither can finish with the other somewhere that it may stop. |
| `+` | One head can finish like that, but both can't. |
| `o`, `W` | The schedule passes through it, or a wait begins there. |

So a state may be marked `X` even though one head can reach its end, or is there already. That's when the
other would then be partway through a stroke, which it can neither pause nor safely complete.

A large chart is shrunk to fit the terminal.

## Saving a picture
This saves the chart as a picture too, which has every state however large the grid is.

    tmp/gantries examples/panel.job --svg tmp/panel.svg

`--svg` replaces a file only if it's empty or begins with `<svg`. For any other file, or one that can't be
read, the run is refused with exit code 2. If the file comes to hold something else during the run, it's
left alone, and the exit code is 3. Standard streams such as `/dev/stdout`, pipes and devices are just
written to.

## The memory limit
Time and memory go by the size of the grid. Paths of 10,000 steps each take about 6 seconds and 800 MB, and
about half as long again with `--interlocks`.

A job that may need more than 4,000 MB is refused, unless you raise `--max-memory MB`. The need is estimated
from the numbers of states, steps and moves, and the lengths of the names and labels. With `--interlocks`,
it also counts the longest table that the job could need.

A job that isn't refused stays within the limit, however long its report. That leaves out the program's own
code and stack, which take under 1 MB, and reading a huge job file may take more.

## What's proved
Stet's prover has shown that these hold on every run that gives an answer. The proofs begin with the job
as it was read, and end before the answer is put into words or drawn. They know only the two heads'
rectangles, and nothing of the beams that carry them or of anything else on the table.

For heads that keep to one clock, and move at a steady speed within a step:
- The heads keep the job's clearance at every instant of the schedule, between steps too.
- Each head goes from its start to each of its targets in order, and never skips a step, goes back or
  leaves its move's line. A move is cut into the fewest steps that `step` allows, and they're equal to
  within 0.001 mm.
- No head waits between the first step of a stroke and its last. It's free to wait anywhere else. Every
  `continuous` move begins a new stroke, even one that takes no steps. A stroke's speed may still change,
  since even a tiny move takes a whole tick.
- No schedule with those steps is quicker, and you're told that there's none only if that's so. The exit
  code is 0 only with a schedule, and 1 only with none.
- A head that waits just where and as long as the list says follows the schedule exactly. No wait is listed
  twice, or in pieces.
- If there's no schedule, at least one pair of blocking moves is listed, and the heads can come too close
  in each pair. Those pairs block the job even if the heads could pass through each other everywhere else,
  and with any one left out, the rest wouldn't. The job may have other blockages that aren't listed.
- The chart calls a state safe exactly when both heads can finish from it, and too close exactly when they
  are. Any other state is a deadlock exactly when neither head can be brought to its end with the other
  somewhere that it may stop.

With `--interlocks`, all of that goes by the stricter rule for stepping together, under
[Interlocks](#interlocks). These are proved too:
- Heads that obey the interlocks keep the clearance and both finish, whatever their speeds. They're never
  both held.
- No interlock holds a head partway through a stroke.
- Heads that step in every tick, unless an interlock holds them, follow the schedule exactly.
- No other interlocks could make a quicker schedule safe, or any schedule if none is found.
- If there's no schedule, no interlocks could get the heads safely past even just the listed pairs, though
  it may not take every pair to rule that out. The heads can come too close in those very moves, and not
  just later in a stroke that they're part of.

It isn't proved that a run gives an answer: it could run out of memory, and an index or a count that went
out of range would be caught at run time, and stop it with a panic.

## What's only tested
Tests check the following on many inputs, but nothing proves it.
- The job is read as it was written, and a joined move that follows no stroke or a `step` between the heads
  is refused. Random jobs are written out and read back.
- The report's words match the answer. Tests run the heads from the printed tables alone, and check each of
  their cells, and the name of each blocking move.
- The chart is drawn rightly, in the terminal and as a picture. Tests read both back by their labels and
  their marks.
- No schedule as quick has fewer waits, and any tie that's left is broken as NOTES.md says.
- The interlocks are the fewest, stand as late as they can, ask for no more than they need, and are
  listed in order. Tests try the other sets on small jobs, on a model machine that runs at any speed.
- A bad option, a grid that's too large and an `--svg` that would replace anything but a picture are
  refused, and lost output is reported. test/svg.sh tries real links, streams and pipes.
- A job that isn't refused stays within `--max-memory`. Tests grow jobs of several shapes under a cap,
  with long names and labels too, and slow/memory.sh measures the built program.

The search is also compared with a slow, separate model on thousands of random jobs, with joined moves and
without.

## Checking a change
These two commands check the proofs, and run the tests and the scripts in test/.

    stet prove --thorough
    stet test --thorough --scripts

A module's tests are beside it in src/, and src/golden has jobs with their whole reports, by subject.
The scripts in test/ run the built program on large grids, long moves, very many moves and corners, and real
files and pipes. Those in slow/ try the largest grids and measure memory, and are run by hand in an empty
folder, with the built program's path in `PROGRAM`. NOTES.md has the rules that a change has to keep.
