// Words the result for the operator. A report repeats names and labels, and may be many times the
// size of the job and its grid. So it's passed to `add` in pieces, and those are never copied.
import unicode
import ./blocking { blocking_moves }
import ./chart { fewest_ticks }
import ./grid { Grid, State, is_grid_of, is_way_to_finish, never_idles, start }
import ./interlocks { Interlock, list_interlocks }
import ./job { Head, Job, Side, in_millimeters }
import ./track { Track }
import ./waits { Wait, list_waits }

// Each row has a number under each title.
type Table { titles: List<Text>, rows: List<Row> }

// A table's line about where a head is after `steps` steps.
type Row { side: Side, steps: Size, numbers: List<Text> }

const blanks = " ".repeat(64)

pub fn describe_schedule<E>(job: Job, grid: Grid, route: [State], add: fn([u8]) fails E) {
  proved require is_grid_of(job, grid)
    and is_way_to_finish(grid, start, route)
    and never_idles(route)

  waits = list_waits(route)
  add("Both heads finish in {(route.size - 1).with_noun("tick", "ticks")}.\n")
  for side in Side.all {
    steps = grid.track(side).step_count()
    wait_count = waits.count(wait => wait.side == side)
    finish =
      route.find_where(state => state.steps(side) == steps) else panic("a route ends at the goal")
    add("  ")
    add(job.head(side).name)
    add(": {steps.with_noun("step", "steps")}, ")
    add("{wait_count.with_noun("wait", "waits")}, done at tick {finish.with_commas()}\n")
  }

  if waits.is_empty() {
    add("\nNeither head has to wait.\n")
  } else {
    add("\nWaiting points:\n")
    add_table(job, grid, wait_table(grid, waits), add)
  }

  if grid.timing == :clock { return }

  interlocks = list_interlocks(grid, route)
  if interlocks.is_empty() {
    add("\nNo interlocks are needed.\n")
  } else {
    add("\nInterlocks:\n")
    add_table(job, grid, interlock_table(grid, interlocks), add)
  }
}

fn wait_table(grid: Grid, waits: [Wait]) -> Table {
  Table {
    titles: ["Step", "X", "Y", "Stop at tick", "Go at tick"],
    rows: waits.map(wait => {
      at = grid.track(wait.side).stops[wait.steps].at
      numbers: List<Text> = [
        "{wait.steps}",
        in_millimeters(at.x),
        in_millimeters(at.y),
        "{wait.from}",
        "{wait.until}",
      ]
      Row { side: wait.side, steps: wait.steps, numbers }
    }),
  }
}

fn interlock_table(grid: Grid, interlocks: [Interlock]) -> Table {
  Table {
    titles: ["Step", "X", "Y", "Until step", "Its X", "Its Y"],
    rows: interlocks.map(interlock => {
      at = grid.track(interlock.side).stops[interlock.steps].at
      other_at = grid.track(interlock.side.other()).stops[interlock.until].at
      numbers: List<Text> = [
        "{interlock.steps}",
        in_millimeters(at.x),
        in_millimeters(at.y),
        "{interlock.until}",
        in_millimeters(other_at.x),
        in_millimeters(other_at.y),
      ]
      Row { side: interlock.side, steps: interlock.steps, numbers }
    }),
  }
}

// Each line has a head's name, the row's numbers, and the place in the head's path.
fn add_table<E>(job: Job, grid: Grid, table: Table, add: fn([u8]) fails E) {
  Table { titles, rows } = table
  numbers = unicode.format_table(
    [titles] + rows.map(row => row.numbers),
    titles.map(_ => unicode.Align.right),
  )
  lines = numbers.lines()
  name_widths = Side.all.map(side => unicode.display_width(job.head(side).name))
  var width = "Head".size
  for row in rows { width = max(width, name_widths[Int(row.side)]) }

  add("Head")
  add_blanks(width - "Head".size, add)
  add("  {lines[0]}  Where\n")
  for index, row in rows {
    head = job.head(row.side)
    add(head.name)
    add_blanks(width - name_widths[Int(row.side)], add)
    add("  {lines[index + 1]}  ")
    add_place_in_path(head, grid.track(row.side), row.steps, add)
    add("\n")
  }
}

fn add_blanks<E>(count: Int, add: fn([u8]) fails E) {
  for done in 0..count by blanks.size { add(blanks.first_bytes(count - done)) }
}

fn add_place_in_path<E>(head: Head, track: Track, steps: Size, add: fn([u8]) fails E) {
  index = track.stops[steps].move
  has_begun = steps > 0 and track.stops[steps - 1].move == index
  add(if has_begun { "during " } else { "before " })
  add_move(head, index, add)
}

pub fn describe_blockage<E>(job: Job, grid: Grid, add: fn([u8]) fails E) {
  proved require fewest_ticks(grid, start) is none

  kind = if grid.timing == :interlocks { " with interlocks" } else { "" }
  add("No schedule{kind} exists on this step grid.\n")
  if not grid.is_clear(start) { add("The heads are too close where they start.\n") }
  if not grid.is_clear(grid.goal()) { add("The heads are too close where they finish.\n") }
  add("\nBlocking moves:\n")
  blame = blocking_moves(grid)
  for first_move in 0..=job.first.moves.size {
    for conflict in blame.conflicts_of(grid, first_move) {
      add("  ")
      add_blocker(job.first, conflict.first_move, add)
      add(" against ")
      add_blocker(job.second, conflict.second_move, add)
      add("\n")
    }
  }
}

fn add_blocker<E>(head: Head, index: Size, add: fn([u8]) fails E) {
  add(head.name)
  if index < head.moves.size {
    add(" ")
    add_move(head, index, add)
  } else if index == 0 {
    add(" parked at its start")
  } else {
    add(" parked after ")
    add_move(head, index - 1, add)
  }
}

// As in: move 2 "seam" (line 8, continuous)
fn add_move<E>(head: Head, index: Size, add: fn([u8]) fails E) {
  move = head.moves[index]
  add("move {index + 1}")
  if not move.label.is_empty() {
    add(` "`)
    add(move.label)
    add(`"`)
  }

  mark: Text = if move.motion == :ordinary { "" } else { ", {move.motion.name}" }
  add(" (line {move.line_number}{mark})")
}
