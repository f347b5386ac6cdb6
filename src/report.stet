// Words the result for the operator.
import unicode
import ./blocking { blocking_moves }
import ./chart { fewest_ticks }
import ./grid { Grid, State, is_grid_of, is_way_to_finish, never_idles, start }
import ./interlocks { Interlock, list_interlocks }
import ./job { Head, Job, Side, in_millimeters }
import ./track { Track }
import ./waits { Wait, list_waits }

pub fn describe_schedule(job: Job, grid: Grid, route: [State]) -> Text {
  proved require is_grid_of(job, grid)
    and is_way_to_finish(grid, start, route)
    and never_idles(route)

  waits = list_waits(route)
  var text = "Both heads finish in {(route.size - 1).with_noun("tick", "ticks")}.\n"
  for side in Side.all {
    steps = grid.track(side).step_count()
    wait_count = waits.count(wait => wait.side == side)
    finish =
      route.find_where(state => state.steps(side) == steps) else panic("a route ends at the goal")
    text.add("  {job.head(side).name}: {steps.with_noun("step", "steps")}, ")
    text.add("{wait_count.with_noun("wait", "waits")}, done at tick {finish.with_commas()}\n")
  }

  if waits.is_empty() {
    text.add("\nNeither head has to wait.\n")
  } else {
    text.add("\nWaiting points:\n" + wait_table(job, grid, waits))
  }

  if grid.timing == :clock { return text }

  interlocks = list_interlocks(grid, route)
  if interlocks.is_empty() { return text + "\nNo interlocks are needed.\n" }
  text + "\nInterlocks:\n" + interlock_table(job, grid, interlocks)
}

fn wait_table(job: Job, grid: Grid, waits: [Wait]) -> Text {
  var rows: List<List<Text>> = [["Head", "Step", "X", "Y", "Stop at tick", "Go at tick", "Where"]]
  for wait in waits {
    (head, track) = (job.head(wait.side), grid.track(wait.side))
    at = track.stops[wait.steps].at
    rows.push([
      head.name,
      "{wait.steps}",
      in_millimeters(at.x),
      in_millimeters(at.y),
      "{wait.from}",
      "{wait.until}",
      place_in_path(head, track, wait.steps),
    ])
  }

  unicode.format_table(rows, [:left, :right, :right, :right, :right, :right])
}

fn interlock_table(job: Job, grid: Grid, interlocks: [Interlock]) -> Text {
  var rows: List<List<Text>> = [["Head", "Step", "X", "Y", "Until step", "Its X", "Its Y", "Where"]]
  for interlock in interlocks {
    (head, track) = (job.head(interlock.side), grid.track(interlock.side))
    at = track.stops[interlock.steps].at
    other_at = grid.track(interlock.side.other()).stops[interlock.until].at
    rows.push([
      head.name,
      "{interlock.steps}",
      in_millimeters(at.x),
      in_millimeters(at.y),
      "{interlock.until}",
      in_millimeters(other_at.x),
      in_millimeters(other_at.y),
      place_in_path(head, track, interlock.steps),
    ])
  }

  unicode.format_table(rows, [:left, :right, :right, :right, :right, :right, :right])
}

fn place_in_path(head: Head, track: Track, steps: Size) -> Text {
  index = track.stops[steps].move
  has_begun = steps > 0 and track.stops[steps - 1].move == index
  "{if has_begun { "during" } else { "before" }} {name_move(head, index)}"
}

pub fn describe_blockage(job: Job, grid: Grid) -> Text {
  proved require fewest_ticks(grid, start) is none

  kind = if grid.timing == :interlocks { " with interlocks" } else { "" }
  var text = "No schedule{kind} exists on this step grid.\n"
  if not grid.is_clear(start) { text.add("The heads are too close where they start.\n") }
  if not grid.is_clear(grid.goal()) { text.add("The heads are too close where they finish.\n") }
  text.add("\nBlocking moves:\n")
  for conflict in blocking_moves(grid) {
    first = name_blocker(job.first, conflict.first_move)
    second = name_blocker(job.second, conflict.second_move)
    text.add("  {first} against {second}\n")
  }

  text
}

fn name_blocker(head: Head, index: Size) -> Text {
  if index < head.moves.size { return "{head.name} {name_move(head, index)}" }
  if index == 0 { return "{head.name} parked at its start" }
  "{head.name} parked after {name_move(head, index - 1)}"
}

// As in: move 2 "seam" (line 8, continuous)
fn name_move(head: Head, index: Size) -> Text {
  move = head.moves[index]
  label: Text = if move.label.is_empty() { "" } else { " \"{move.label}\"" }
  mark: Text = if move.motion == :ordinary { "" } else { ", {move.motion.name}" }
  "move {index + 1}{label} (line {move.line_number}{mark})"
}
